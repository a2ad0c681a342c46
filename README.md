# Braille Slate Practice

A web page for learning to write braille with a slate and stylus. You punch a label from the back of a sheet, right to left, and turn it over to see what a reader would find. It has no server, and keeps your work in the browser. It's written in Stet, whose pages are experimental, and has been tried only in Chromium.

    stet run --watch    # serves it on port 8080, and needs Node 22.15 or later
    stet test
    stet prove
    stet release        # writes the site to site/dist

## Using it

- **Slate.** Click dots in the brass guide, or use the keys below. On a phone, tap a window and press its dots in the close-up. The hints go from rings to trace, to the reader's cells for you to mirror, to print alone. For a letter or sign of several cells, the hint says which part this is, as in “Part 1 of 2 of “/” is dots 4-5-6.” Turn the sheet over at any time for a debrief, and back to mend it.
- **Labels.** Choose one of eight lessons, or add a label. Each keeps its own sheet, and a new one always starts blank, face down and with no badge. If the browser can't store a new label, it's listed until the page is closed, and its text stays in the form. Adding it again saves that same label.
- **Long words.** A word that fits in a line's 15 cells is never divided. A longer one starts on a new line, and is divided after the last hyphen of its own that fits there. Failing that, the line takes as many whole letters as fit with an added hyphen, which is shown, hinted, judged and read like any other. The rest starts the next line, is divided again if it's still too long, and may have later words after it. The label's card shows the word undivided. The word is refused if the table has no `-`, or if even one letter and a hyphen won't fit. A label of more than six lines is refused.
  - Each part is spelled as a word of its own, since a hyphen ends a number and a run of capitals. So the rest of a number has a new number sign, the rest of a word in capitals has its own capital signs, and no sign or added अ is left at the end of a line.
  - A whole letter is an entry of the table, such as `ch` or क्ष, with any marks that are printed on it. So कि isn't divided, since ि would be read as इ at the start of a line.
  - No hyphen is added just before letters that would then be read as a number, which happens where the number sign is also a letter. The line takes as many whole letters as fit without that, so स्वास्थ्यउपकरणहरू is divided before रणहरू, since णहरू would read as ८रू. If there's no such place, it takes as many as fit. This doesn't affect a word's own hyphens.
- **The Clean badge** is earned by turning over a sheet that has no errors. It belongs to the cells that last earned it, and shows only while the label is spelled with those. A fresh sheet doesn't remove it. Earlier versions didn't save those cells. Lessons and English labels keep such an old badge. With the teacher's table, it belongs to the sheet that was saved with it, and shows only while that sheet is right.
- **Letter table.** A teacher enters lines such as `क = 13`, with one entry on each. A letter can have several cells (`ऋ = 5 1235`), and letters can share theirs (`आ ा = 345`). A label is spelled with the longest letter that fits at each point, and follows later changes to the table.
- **English** follows Unified English Braille, uncontracted. It has the 26 letters, the digits, `. , ' - : ? ! /` and the three signs below. A typed ’ is shown and spelled as '. That goes for a teacher's table too, if it has ' and no entry with ’.
- **Signs.** The number sign (3456), letter sign (56) and capital sign (6) take room, are in the hints and the chart, and are judged like any other cell. Their captions are #, ltr and ⇧, and sentences call them by name. A teacher's table gives them as `[number] = 3456`, `[letter] = 56` and `[capital] = 6`. A label that needs a letter sign or a capital sign is refused if its table has none.
- **Numbers.** A number starts at a digit of any script, with one number sign, and runs on through digits, full stops and commas. If the letter that ends it starts with a digit's cells, the letter sign goes before that letter, unless it has a capital sign. So 2.5g is `3456 12 256 15 56 1245`. In a table without `[number]`, digits are spelled as entered.
- **Capitals.** Each label keeps the choice of “Mark capitals” that it was added with. The box is ticked at first, and then stays as it was left. An unticked label, as all older ones are, is written in small letters, and its card shows it in them. A ticked one is spelled by runs of letters, which end at a space, a digit or punctuation. A run of two or more letters, all capitals, has two capital signs before it, and in any other run each capital has one. An entry such as `ch = 16` is used for Ch and CHURCH, but not where a sign has to go inside it, as in cH.
- **Reading** goes by the cells and the table, never by the label. It gives digits and capitals, and doesn't print the signs. A sign with no work to do reads as the letter that has its cells, or else as “□”. That includes a second number sign inside a number, and a capital sign in a run that's already in capitals. Where the number sign is also a letter, as ण is, it's the sign only if it starts a word or follows punctuation, and a digit's cell comes next. A table that has a number sign has its digits read only in numbers. In the Devanagari sample, 256 reads as “.” between digits, and as “।” elsewhere.
- **Full vowels.** Where a full vowel directly follows a Devanagari consonant, and the table gives that vowel the cells of a vowel sign, the table's अ goes between them. So भएको is `45 1 15 13 135`, and भेको is `45 15 13 135`. The added अ is in the hints, takes room and is judged like any other letter, but isn't printed when the cells are read. Nothing is added after a sign, a halant or a vowel, and a nukta counts as part of its consonant. An entry for the pair, such as `भए = 45 6 15`, is used as entered. A label that needs an अ is refused if the table has none.

A table that isn't saved yet, or a half-typed label, outlasts a reload and is the same in every tab. “Discard changes” asks first.

| Keys | What they do |
|-|-|
| Q W, A S, Z X | Press the dot in that place. 1 to 6 press it by its number |
| Space, Enter, the arrows | Next cell, next line, move the stylus |
| G, Shift+G | Move the guide down or up |
| T | Turn the sheet |
| Backspace, Ctrl+Z, Ctrl+Shift+Z | Flatten the cell, undo, redo |
| L, N, ? | Describe the line, take a fresh sheet, help |

## What counts as an error

The brief names four kinds without defining them, so these definitions are ours. Each case is one error.

- **Mirrored cell:** its two columns are swapped.
- **Slipped row:** a cell's dots, or all of those that are out of place, are a row too high or too low. Or a line or part of one is on the wrong line of the sheet. Lines that follow a slipped one at the right distance aren't counted again.
- **Skipped cell:** a letter or a space is left out, a letter's window is left blank, or a window is passed over. A letter of two cells that's left out is two. On an unfinished sheet, each unwritten cell with dots is one.
- **Stray dots:** a cell has all its dots and more, or there are dots where there should be none.
- The rest are **missing dots**, where a cell has only some of its own, a **wrong cell**, which is none of these, and a **backward line**, which was punched from the left.

A whole line is taken to have moved or run backward only if more than half of its punched cells are right, mirrored or a row of dots out. Otherwise it's a scribble.

Part of a line has slipped if it's on the line above or below, in windows that the label doesn't need there, and its own windows are blank. That's one slipped row, and the line is otherwise judged as if those cells were in the same windows of their own line. So a skip or a faulty cell adds one error under its own name, whether it's before, inside or after the part. **At least one of the part's cells has to be exactly right** once it's put back. Otherwise it's taken for a scribble, and its cells are stray dots. Each cell of a slipped part is marked as slipped, in the comparison and on the sheet where it landed, unless it has a fault of its own to show.

A part may also be in windows that the label needs, if that line of the sheet holds nothing but the part. That line then counts as still unwritten. If none of the part's own line stayed behind, it's judged as a whole line that has moved.

A part is one error on a sheet whose lines have moved too. There, the windows that the label needs have moved with their lines.

When a sheet can be explained in several ways, the debrief prefers fewer errors, then the likelier ones, and then the lines in their order. Among accounts with equally many errors, one mirrored cell or slipped row, with the rest still to be written, is likelier than several slips. That goes for each line as well as for the sheet. It's likeliest if all that's unwritten comes after the last punched cell. The account that's preferred isn't always what the writer did.

## The rules that it keeps

The rules are in site/src/rules, the state is in site/src, and the views are in site/src/views.

### Proved

The proofs cover the rules, whenever they give an answer. They don't cover what the page draws or saves. `stet prove --list-claims` prints the claims.

**The slate**

- Turning the sheet reverses the order of each line's cells and swaps the two columns of each, and changes nothing else. Turning it twice gives the same sheet.
- Turning always brings the other side up, and no other move does. A sheet that's face up can't be written on.
- A press adds just its own dot to the cell under the stylus, and flattening empties that cell. No other move changes a dot. Undo and a fresh sheet are only tested.
- On the back, the stylus and the guide go where they're sent, and are stopped only by the edge of the guide or the sheet.

**Spelling a label**

- A word is spelled in full, with the table's longest letter at each point. That starts afresh at each capital sign, and after a run of capitals. Nothing is added but the signs and अ.
- Spelling fails only where no letter fits, or where an अ, a letter sign or a capital sign is needed and the table has none.
- If the table has a number sign, every number starts with it, and the letter after a number never starts with a digit's cells. That leaves out a full stop or comma, which a table can give a digit's cells. No number sign or letter sign is added without need.
- The table's अ is added between every two letters that need it.
- Pressing just the Trace rings gives a clean sheet, and no other dots do.

These rely on steps that are only tested: finding the label's words, tidying its accents, joiners and ’, putting an unticked label in small letters, deciding where capital signs go, matching a capital to its small letter, and telling which entries are digits and which letters need an अ.

**Laying it out**

- The words are in order, with one space between those on a line, and one that fits a line is kept whole. A line ends only at the label's own line break, before each part of a divided word, or where the next word won't fit.
- No letter of a divided word is lost, doubled or out of order. Each part fits a line and is spelled as a word of its own, and each but the last ends with a hyphen.
- A line takes all the rest of a long word if that fits. Otherwise it ends at the word's last hyphen that fits. Failing that, it takes as many letters as fit with an added hyphen, and never parts a letter from its mark. It passes over each place where the rest would be read as a number, unless they're all like that. This is proved for the next 15 letters. That no later place would fit, and telling which letters are marks and which would be read as a number, is only tested.
- An accepted label takes one to six lines, with a spare window on each for a skip. A label is refused only if it's empty or takes more lines, or if a word can't be spelled, or if a long one can't be divided, for want of a `-` or of a place that fits.

**Judging a sheet**

The debrief first decides which punched cells belong to each line of the label, and then pairs them with the wanted cells. **It isn't proved that either choice is what the writer did.** It can miss a moved line or a slipped part (see Limits). Finding moved, backward and partly slipped lines, and passing over scribbles, is only tested.

- The debrief finds no errors if and only if the sheet has exactly the wanted cells.
- Once a cell is paired with a wanted one, it's called mirrored, slipped, skipped, stray, missing dots or wrong just when the definitions above say so.
- Each punched cell is in the debrief exactly once, at the place where it was punched, and no other dots are. Each wanted cell is there once, in order.
- A line is called moved just when the debrief puts it out of place, unless it follows the written line before it at the right distance. A line that's called backward is compared from the other end. A part that's called slipped was punched just above or below the line that it's put back on, and has a cell that's exactly right.
- The cells that are given to a line get the fewest errors that can explain them. A sheet never gets more errors than it would with each line read forward in its own place.

**Skips,** whether a cell is left out, left blank or passed over

- On a sheet that's otherwise perfect, a skip gives exactly one error, which is called a skip.
- On any sheet, if the cells that are given to a line are perfect but for a skip, they get just that error. A line that has moved, run backward or partly slipped has its own error for that.
- However many faulty cells, strays and skips a sheet has, another skip adds at most one error. There are two exceptions, where it can cost more (see Limits): a window that's passed over on a line with none to spare, and a sheet that's already found to have a moved, backward or partly slipped line.
- A line that's given too few cells with dots gets a skip for each that it lacks, at least.

**Showing the debrief**

- The sentences list as many errors of each kind as the tally has, and the tally adds up to the total. A sentence that stands for several unwritten cells says how many. "A clean label" is said just when the total is 0.
- The comparison has each punched cell once, with the place where it was punched, and each wanted cell in order. A cell is ticked just when it's right and on the line where the rest of its line was found. Otherwise it shows its fault, or that it slipped.

**Reading a turned sheet**

- The description reads out every line that has dots, from top to bottom, and reads each cell once.
- In a number, a digit's cells are always read as a digit. Any other cell is read as a full stop or comma in a number, a sign that has work to do, or the table's longest letter that fits. Failing those, it's a space or “□”.
- Signs aren't printed, and nor is an अ between two letters that need it.

**It isn't proved that a clean label reads back as its print.** That's tested for English, and with a teacher's table it can be false (see Limits). Telling where a reader's number ends, whether a sign has work to do, and which letters are read as capitals, is only tested.

**The Clean badge**

- It shows just when the sheet that last earned it has exactly the cells that the label is spelled with now. An old badge shows if the label is English, or its saved sheet has those cells.
- Only a clean sheet that's face up earns it, and no other change to the sheet takes it away. That the page asks about the right label, with the present table, is only tested.

### Checked as it runs

- That a saved sheet and stylus are in range, when they're loaded.
- That a debrief is asked for six lines, and the indexes and sums that the compiler couldn't prove safe. It isn't proved that none of these can fail, so that every sheet gets a debrief is only tested, on generated ones.

### Only tested

- Every action has a key, or is an ordinary control that Tab reaches, and each move is described in words. One test does the whole job by keys alone, from entering a table to a clean label. Nobody has tried it with a screen reader.
- A clean English label reads back exactly as it's shown, and has the lines and cells that a separate model gives it. That's tried on every pair of characters, on every run of five drawn from each kind of character, and on generated labels, including ones with divided words.
- If a sheet is right as far as it goes, but for one mirrored cell or slipped row, that slip is named, unless another account has fewer errors or is also a single slip. That's tried wherever a lesson can stop, and on generated labels.
- One slipped part adds at most one error on a sheet whose lines have moved. That's tried with a gap before each line of each lesson, and on generated labels with their lines anywhere, finished or not.
- A new label never starts with another's sheet or badge, even if that one couldn't be stored, or the list of labels was damaged. This rests on each new label's having a random id.
- Labels that were saved before capitals were marked keep their cells, sheets and badges.
- Reading a teacher's table, the built-in letters and their dot numbers, and choosing between letters that share their cells.
- The wording of the hints, and which part of a letter each one names.
- The wording of the debrief's sentences and titles, the reading beside each line, the letter that's shown with each cell, and where a caret, a margin's mark or an unwritten line's boxes go.
- That an extra cell, which is paired with no wanted one, is called stray dots.
- All that's drawn, including the text on a label's card, undo and saving.

## Limits

- English has no contractions, and no sign for a whole passage in capitals. Other punctuation needs a teacher's table.
- A long word is divided where the line is full, and not between syllables, as in “misunderstandi-” and “ngs”. That goes for a number too. A hyphen that comes early to avoid a false number leaves more for later lines, and the label still has to fit on six.
- In the Devanagari sample the number sign is also ण, so वडा५ and णे are judged rightly but read back wrongly, as वडाणे and ५. So is णे after a word's own hyphen, or after an added one that has nowhere else to go. And ५।ग, with no space after the danda, has the cells of ५.७ and reads as that.
- A teacher's table isn't checked for reading back. A misnamed sign, such as `[number sign] = 3456`, is taken for letters. Punctuation that shares a digit's or a letter's cells can spoil a number: with `: = 25` added to the sample, १२:३० is clean and reads as “१२ञणचज”.
- The Devanagari sample was written from memory of Bharati braille, and **hasn't been checked against Nepal's standard.** Apart from the signs, the added अ is the only rule of context. A written अ in the same place has the same cells, so भअए reads back as भए. The longest letter is still read first, so with `१ = 3456 1` in a table that has no `[number]`, णए reads back as १ए. Devanagari is tested as text, but we had no font with which to look at it.
- The Devanagari sample can't spell ज्ञ्, so such a label is refused.
- The debrief's sentences name the whole letter for each cell of a letter that has several.
- Slipped parts are put back one at a time. Where several compete for the same cells, or several slip on a sheet whose lines have moved, that can miss the account with the fewest errors.
- A skip can cost more than one error. Once a line's spare window is used up, each cell that's pushed off the sheet is another skip. And a skip can leave too little of a slipped line or part to tell it from a scribble: for “tea”, `txa` on the wrong line is 2 errors, but `tx` is 5.
- The account with fewer errors wins, even over a likelier one. “braille library”, punched from the left and unmirrored, gets 14 assorted errors, and isn't called backward. Unwritten cells count too, so in “Mirror twins”, `fe` for `fi` is two letters left out, and not a mirrored cell.
- A word at the far end of its line can be taken for another, moved or backward. In “Kitchen jars”, `tea` in the last three windows of line 1 is taken for “salt”.
- A fresh sheet doesn't ask first. Undo brings the old one back, but doesn't outlast a reload or a change of label. Work in another tab can end Undo too.

## Stet's parts

The page uses the starter's look, icons, tabs, dialog, toasts, tooltips, shortcuts and extra/undo. It leaves out these, which might seem to fit:

- extra/diff_view compares text, and can't show this alignment of cells or its kinds of error.
- extra/data_table is for rows of records. The letter table is plain text, so that a teacher can paste and share it, and is shown as a chart that wraps.
- extra/zoomable takes the arrow keys and double clicks, which the stylus needs. The close-up does its job.
