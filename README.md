# Braille Slate Practice

This web page teaches sighted recruits at a Nepali braille printing house to write labels with a slate and stylus. You punch a label from the back of a sheet, right to left, and turn the sheet over to see what a reader would find. A debrief then names each mistake. The page comes with English, and a teacher can enter a table of letters in any script. It has no server, and keeps your work in the browser.

## Write your first label

You need Stet and Node 22.15 or later. Run this in the project's folder, and open http://127.0.0.1:8080.

    stet run --watch

The first lesson asks for “tea”, “rice” and “salt”, each on its own line. The keys 1 to 6 press the dot with that number, and Space goes to the next cell. Press these keys one at a time. They make one mistake on purpose.

| To do this | Press |
|-|-|
| Write “tea”, with its e mirrored | `2 3 4 5 Space 2 4 Space 1` |
| Go to the next line | `Enter` |
| Write “rice” | `1 2 3 5 Space 2 4 Space 1 4 Space 1 5` |
| Move the guide down, since it covers only two lines | `G` |
| Write “salt” | `2 3 4 Space 1 Space 1 2 3 Space 2 3 4 5` |
| Turn the sheet over | `T` |

The page then says:

> A reader finds “tia”, “rice”, “salt”. 1 error.
>
> **Mirrored cell.** Cell 2 should be “e”, but its columns are swapped. It reads as “i”.

To mend it, press `T Shift+G Space Backspace 1 5 T`. That turns the sheet back, goes to the faulty cell, flattens it, punches an e and turns the sheet again.

> A reader finds “tea”, “rice”, “salt”. A clean label.

## What's proved, and what's only tested

Stet's compiler proves these things for every label and every sheet, whenever the page's rules give an answer:

- Turning the sheet reverses the order of each line's cells and swaps the two columns of each, and changes nothing else. Turning it twice gives the same sheet.
- The debrief finds no errors if and only if the sheet has exactly the cells that the label needs.
- Pressing just the rings that the Trace hints give makes a clean sheet, and no other dots do.
- On a sheet that's otherwise perfect, one skipped cell gives exactly one error, which is called a skip.
- Each punched cell is in the debrief exactly once, at the place where it was punched, and no other dots are. Each cell that the label needs is there once, in order.
- The debrief's sentences list as many errors of each kind as its tally has, and the tally adds up to the total.

These things are only tested:

- The debrief finds lines that have moved, run backward or partly slipped, and passes over scribbles. **Its account isn't always what the writer did,** as the [limits](#limits) say.
- A clean English label reads back exactly as it's shown. **With a teacher's table, that can be false.**
- Every sheet gets a debrief. That's tried on generated sheets.
- Every action has a key, or is an ordinary control that Tab reaches, and each move is described in words.
- All that the page draws and saves is right. That includes the text on a label's card, undo, a fresh sheet and work that earlier versions saved.

Much of spelling, laying out, reading and the Clean badge is proved too. [The checks in detail](#the-checks-in-detail) says just how much.

## Using the page

### The slate

Click dots in the brass guide, or use these keys. On a phone, tap a window and press its dots in the close-up. You can turn the sheet over at any time for a debrief, and back to mend it.

| Keys | What they do |
|-|-|
| Q W, A S, Z X | Press the dot in that place. 1 to 6 press it by its number |
| Space, Enter, the arrows | Next cell, next line, move the stylus |
| G, Shift+G | Move the guide down or up |
| T | Turn the sheet |
| Backspace, Ctrl+Z, Ctrl+Shift+Z | Flatten the cell, undo, redo |
| L, N, ? | Describe the line, take a fresh sheet, help |

There are three levels of hints. “Trace” shows rings to press, “Mirror it” shows the reader's cells for you to mirror, and “From memory” shows only the print. For a letter or sign of several cells, the hint says which part this is, as in “Part 1 of 2 of “/” is dots 4-5-6.”

### Labels

Choose one of the eight lessons, or add a label of your own. Each label keeps its own sheet. A new one always starts blank, face down and with no badge.

Each label keeps the choice of “Mark capitals” that it was added with. The box is ticked at first, and then stays as it was left. An unticked label is written in small letters, and its card shows it in them.

You earn a label's **Clean badge** by turning over a sheet that has no errors. The badge belongs to the cells that last earned it, and shows only while the label is spelled with those. A fresh sheet doesn't remove it, and nor does any other change to the sheet.

### The teacher's letter table

A teacher enters lines such as `क = 13`, with one entry on each, or starts from the English or the Devanagari sample. A letter can have several cells (`ऋ = 5 1235`), and letters can share theirs (`आ ा = 345`). The signs are entered as `[number] = 3456`, `[letter] = 56` and `[capital] = 6`. A label that uses the table follows later changes to it.

### Saved work

- A table that isn't saved yet, or a half-typed label, outlasts a reload and is the same in every tab. “Discard changes” asks first.
- If the browser can't store a new label, it's listed until the page is closed, and its text stays in the form. Adding it again saves that same label.
- A label that was saved before capitals could be marked is unticked, and keeps its cells, its sheet and its badge.
- An old badge was saved without the cells that earned it. Lessons and English labels keep such a badge. With the teacher's table, it belongs to the sheet that was saved with it, and shows only while that sheet is right.

## How a label is spelled

A word is spelled with the table's longest letter that fits at each point. That starts afresh at each capital sign, and after a run of capitals. Nothing is added but the signs and अ, which take room, are in the hints, and are judged like any other cell. A word can't be spelled if no letter fits, or if it needs a letter sign, a capital sign or an अ that the table lacks.

- **English** follows Unified English Braille, uncontracted. It has the 26 letters, the digits, `. , ' - : ? ! /` and the three signs. A typed ’ is shown and spelled as '. That goes for a teacher's table too, if it has ' and no entry with ’.
- **The signs** are the number sign (3456), the letter sign (56) and the capital sign (6). They're in the chart, their captions are #, ltr and ⇧, and sentences call them by name.
- **A number** starts at a digit of any script, with one number sign, and runs on through digits, full stops and commas. If the letter that ends it starts with a digit's cells, the letter sign goes before that letter, unless it has a capital sign. So 2.5g is `3456 12 256 15 56 1245`. In a table without `[number]`, digits are spelled as entered.
- **Capitals** go by runs of letters, which end at a space, a digit or punctuation. A run of two or more letters, all capitals, has two capital signs before it, and in any other run each capital has one. An entry such as `ch = 16` is used for Ch and CHURCH, but not where a sign has to go inside it, as in cH.
- **An अ is added** where a full vowel directly follows a Devanagari consonant, and the table gives that vowel the cells of a vowel sign. So भएको is `45 1 15 13 135`, and भेको is `45 15 13 135`. Nothing is added after a vowel sign, a halant or a vowel, and a nukta counts as part of its consonant. An entry for the pair, such as `भए = 45 6 15`, is used as entered.

## How a label is laid out

A label takes one to six lines of up to 15 cells, which leaves a spare window on each for a skip. Its words are in order, with one space between those on a line. A line ends only at the label's own line break, before each part of a divided word, or where the next word won't fit. A label is refused only if it's empty or takes more than six lines, or if one of its words can't be spelled or divided.

A word that fits on a line is never divided. A longer one starts on a new line, and each of its lines takes the first of these that it can:

1. All the rest of the word.
2. The word up to the last hyphen of its own that fits.
3. As many whole letters as fit with an added hyphen, short of any place where the rest would be read as a number. That happens where the number sign is also a letter. So स्वास्थ्यउपकरणहरू is divided before रणहरू, since णहरू would read as ८रू.
4. As many whole letters as fit with an added hyphen.

Later words may follow its last part. A word can't be divided if the table has no `-`, or if even one letter and a hyphen won't fit.

- An added hyphen is shown, hinted, judged and read like any other. The label's card shows the word undivided.
- A whole letter is an entry of the table, such as `ch` or क्ष, with any marks that are printed on it. So कि isn't divided, since ि would be read as इ at the start of a line.
- Each part is spelled as a word of its own, since a hyphen ends a number and a run of capitals. So the rest of a number has a new number sign, the rest of a word in capitals has its own capital signs, and no sign or added अ is left at the end of a line.

## How a sheet is read

Reading goes by the cells and the table, never by the label. It gives digits and capitals, and doesn't print the signs, or an अ between two letters that need it.

- In a number, a digit's cells are always read as a digit. A table that has a number sign has its digits read only in numbers.
- Any other cell is read as a full stop or comma in a number, a sign that has work to do, or the table's longest letter that fits. Failing those, it's a space or “□”. In the Devanagari sample, 256 reads as “.” between digits, and as “।” elsewhere.
- A sign with no work to do reads as the letter that has its cells, or else as “□”. That includes a second number sign inside a number, and a capital sign in a run that's already in capitals.
- Where the number sign is also a letter, as ण is, it's the sign only if it starts a word or follows punctuation, and a digit's cell comes next.

## How a sheet is judged

The debrief first decides which punched cells belong to each line of the label, and then pairs them with the cells that the line needs.

### The kinds of error

SPEC.md names four kinds without defining them, so these definitions are ours. Each case is one error.

- **Mirrored cell:** its two columns are swapped.
- **Slipped row:** a cell's dots, or all of those that are out of place, are a row too high or too low. Or a line or part of one is on the wrong line of the sheet. Lines that follow a slipped one at the right distance aren't counted again.
- **Skipped cell:** a letter or a space is left out, a letter's window is left blank, or a window is passed over. A letter of two cells that's left out is two. On an unfinished sheet, each unwritten cell with dots is one.
- **Stray dots:** a cell has all its dots and more, or there are dots where there should be none.
- The rest are **missing dots**, where a cell has only some of its own, a **wrong cell**, which is none of these, and a **backward line**, which was punched from the left.

### Lines and parts that have slipped

A whole line is taken to have moved or run backward only if more than half of its punched cells are right, mirrored or a row of dots out. Otherwise it's a scribble.

Part of a line has slipped if it's on the line above or below, in windows that the label doesn't need there, and its own windows are blank. That's one slipped row, and the line is otherwise judged as if those cells were in the same windows of their own line. So a skip or a faulty cell adds one error under its own name, whether it's before, inside or after the part.

- At least one of the part's cells has to be exactly right once it's put back. Otherwise it's taken for a scribble, and its cells are stray dots.
- A part may also be in windows that the label needs, if that line of the sheet holds nothing but the part. That line then counts as still unwritten. If none of the part's own line stayed behind, it's judged as a whole line that has moved.
- A part is one error on a sheet whose lines have moved too. There, the windows that the label needs have moved with their lines.
- Each cell of a slipped part is marked as slipped, in the comparison and on the sheet where it landed, unless it has a fault of its own to show.

### Choosing among accounts

When a sheet can be explained in several ways, the debrief prefers fewer errors, then the likelier ones, and then the lines in their order. Among accounts with equally many errors, one mirrored cell or slipped row, with the rest still to be written, is likelier than several slips. That goes for each line as well as for the sheet. It's likeliest if all that's unwritten comes after the last punched cell.

## Limits

**The page**

- Stet's pages are experimental, and this one has been tried only in Chromium. Nobody has tried it with a screen reader.
- A fresh sheet doesn't ask first. Undo brings the old one back, but doesn't outlast a reload or a change of label. Work in another tab can end Undo too.

**Spelling and reading**

- English has no contractions, and no sign for a whole passage in capitals. Other punctuation needs a teacher's table.
- A long word is divided where the line is full, and not between syllables, as in “misunderstandi-” and “ngs”. That goes for a number too. A hyphen that comes early to avoid a false number leaves more for later lines, and the label still has to fit on six.
- A teacher's table isn't checked for reading back. A misnamed sign, such as `[number sign] = 3456`, is taken for letters. Punctuation that shares a digit's or a letter's cells can spoil a number: with `: = 25` added to the Devanagari sample, १२:३० is clean and reads as “१२ञणचज”.

**Devanagari**

- The sample was written from memory of Bharati braille, and **hasn't been checked against Nepal's standard.** It's tested as text, but we had no font with which to look at it.
- The sample can't spell ज्ञ्, so such a label is refused.
- In the sample the number sign is also ण, so वडा५ and णे are judged rightly but read back wrongly, as वडाणे and ५. So is णे after a word's own hyphen, or after an added one that has nowhere else to go. And ५।ग, with no space after the danda, has the cells of ५.७ and reads as that.
- Apart from the signs, the added अ is the only rule of context. A written अ in the same place has the same cells, so भअए reads back as भए. The longest letter is still read first, so with `१ = 3456 1` in a table that has no `[number]`, णए reads back as १ए.

**The debrief**

- The debrief's sentences name the whole letter for each cell of a letter that has several.
- The account with fewer errors wins, even over a likelier one. “braille library”, punched from the left and unmirrored, gets 14 assorted errors, and isn't called backward. Unwritten cells count too, so in “Mirror twins”, `fe` for `fi` is two letters left out, and not a mirrored cell.
- A skip can cost more than one error. Once a line's spare window is used up, each cell that's pushed off the sheet is another skip. And a skip can leave too little of a slipped line or part to tell it from a scribble: for “tea”, `txa` on the wrong line is 2 errors, but `tx` is 5.
- Slipped parts are put back one at a time. Where several compete for the same cells, or several slip on a sheet whose lines have moved, that can miss the account with the fewest errors.
- A word at the far end of its line can be taken for another, moved or backward. In “Kitchen jars”, `tea` in the last three windows of line 1 is taken for “salt”.

## The checks in detail

This adds to the two lists near the top.

### The slate

These are proved:

- Turning always brings the other side up, and no other move does. A sheet that's face up can't be written on.
- A press adds just its own dot to the cell under the stylus, and flattening empties that cell. No other move changes a dot.
- On the back, the stylus and the guide go where they're sent, and are stopped only by the edge of the guide or the sheet.

The wording of the hints, and which part of a letter each one names, is only tested.

### Spelling

It's proved that a word is spelled in full with the longest letters, with an अ just where one is needed and nothing else added but signs, and that spelling fails only for the reasons given above. If the table has a number sign, it's proved that every number starts with it, that the letter after a number never starts with a digit's cells, and that no number sign or letter sign is added without need. That leaves out a full stop or comma, which a table can give a digit's cells.

Those proofs, and the one about the Trace rings, rely on steps that are only tested:

- Reading a teacher's table, and the built-in letters and their dot numbers.
- Finding the label's words, tidying its accents, joiners and ’, and putting an unticked label in small letters.
- Deciding where capital signs go, and matching a capital to its small letter.
- Telling which entries are digits, and which letters need an अ.

### Laying out

The rules for where lines end, where a word is divided, how its parts are spelled and when a label is refused are proved. So is that no letter of a divided word is lost, doubled or out of order. The place to divide a word is proved to be the best among its next 15 letters. That no later place would fit, and telling which letters are marks and which would be read as a number, is only tested.

### Reading

It's proved that the description reads out every line that has dots, from top to bottom, and reads each cell once. It's also proved that a digit's cells in a number are read as a digit, that any other cell is read as one of the things listed above, and that signs and an added अ aren't printed.

Telling where a reader's number ends, whether a sign has work to do, which letters are read as capitals, and choosing between letters that share their cells, is only tested.

The tests of reading English back also compare its lines and cells with a separate model's. They try every pair of characters, every run of five drawn from each kind of character, and generated labels, including ones with divided words.

### Judging

These are proved:

- Once a punched cell is paired with one of the label's, it's called mirrored, slipped, skipped, stray, missing dots or wrong just when the definitions above say so.
- A line is called moved just when the debrief puts it out of place, unless it follows the written line before it at the right distance. A line that's called backward is compared from the other end. A part that's called slipped was punched just above or below the line that it's put back on, and has a cell that's exactly right.
- The cells that are given to a line get the fewest errors that can explain them. A sheet never gets more errors than it would with each line read forward in its own place.
- On any sheet, if the cells that are given to a line are perfect but for a skip of any of the three kinds, they get just that error. A line that has moved, run backward or partly slipped has its own error for that.
- However many faulty cells, strays and skips a sheet has, another skip adds at most one error. The two exceptions are a window that's passed over on a line with none to spare, and a sheet that's already found to have a moved, backward or partly slipped line.
- A line that's given too few cells with dots gets a skip for each that it lacks, at least.
- A sentence that stands for several unwritten cells says how many. “A clean label” is said just when the total is 0.
- The comparison that's set out for each line has the debrief's cells, in their places. A cell is ticked just when it's right and on the line where the rest of its line was found. Otherwise it shows its fault, or that it slipped.

These are only tested:

- If a sheet is right as far as it goes, but for one mirrored cell or slipped row, that slip is named, unless another account has fewer errors or is also a single slip. That's tried wherever a lesson can stop, and on generated labels.
- One slipped part adds at most one error on a sheet whose lines have moved. That's tried with a gap before each line of each lesson, and on generated labels with their lines anywhere, finished or not.
- An extra cell, which is paired with none of the label's, is called stray dots.
- The debrief's sentences and titles are worded rightly, and so is the reading beside each line. Each cell is shown with its letter, and carets, margin marks and an unwritten line's boxes are in the right places.

### Badges and saved work

The rules for when a Clean badge is earned and shown are proved, including those for an old badge. That the page asks about the right label, with the present table, is only tested.

That a new label starts blank is tested, even after another couldn't be stored, or the list of labels was damaged. It rests on each new label's having a random id.

### Checked as the page runs

The page checks that a saved sheet and stylus are in range when it loads them. It also checks that a debrief is asked for six lines, and each index and sum that the compiler couldn't prove safe. It isn't proved that none of those checks can fail.

## Working on the code

    stet test                 # runs the tests
    stet prove                # proves the claims, which --list-claims prints
    stet release              # writes the site to site/dist

The state is in site/src, the views are in site/src/views, and the rules are in site/src/rules. Among the rules, spelling.stet and reading.stet go between print and cells, assignment.stet lays a label out, debrief.stet judges a sheet, ranking.stet chooses among accounts, and review.stet puts the debrief in words.

The page's tests are in site/src, in a file for each subject, and share page_helpers.tests. One in keyboard.tests does the whole job by keys alone, from entering a table to a clean label, and another follows the example above. The rules' tests share rules/helpers.tests.

The page uses Stet's starter look, icons, tabs, dialog, toasts, tooltips, shortcuts and extra/undo. It leaves out these parts, which might seem to fit:

- extra/diff_view compares text, and can't show this alignment of cells or its kinds of error.
- extra/data_table is for rows of records. The letter table is plain text, so that a teacher can paste and share it, and is shown as a chart that wraps.
- extra/zoomable takes the arrow keys and double clicks, which the stylus needs. The close-up does its job.
