<!doctype html>
<html lang="en">
<head>
  <meta charset="utf-8">
  <meta name="viewport" content="width=device-width, initial-scale=1">
  <title>Braille Slate Practice</title>
  <meta name="description" content="Punch braille from the back of a sheet, right to left, and turn it over to see what a reader would find.">
  %SCRIPTS%
  %STYLES%
</head>
<body></body>
</html>
