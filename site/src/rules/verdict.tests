import ./helpers { dots }

fn verdict_on(wanted: Str, found: Str) -> Verdict { judge(dots(wanted), dots(found)) }

test "each kind of slip gets its own verdict" {
  expect verdict_on("145", "145") == :right
  expect verdict_on("145", "124") == :mirrored
  expect verdict_on("145", "256") == :slipped
  expect verdict_on("145", "_") == :skipped
  expect verdict_on("145", "1456") == :stray
  expect verdict_on("145", "14") == :missing
  expect verdict_on("145", "23") == :wrong
}

test "a row can slip up as well as down, and for just one dot" {
  expect verdict_on("256", "145") == :slipped
  expect verdict_on("13", "12") == :slipped
  expect verdict_on("1", "3") == :wrong
}

test "a dot where a space should be is a stray" { expect verdict_on("_", "3") == :stray }
