# Braille Slate Practice

A web page for learning to write braille with a slate and stylus. You punch a label from the back of a sheet, right to left, and turn it over to see what a reader would find. It has no server, and keeps your work in the browser. It's written in Stet, whose pages are experimental, and has been tried only in Chromium.

    stet run --watch    # serves it on port 8080, and needs Node 22.15 or later
    stet test
    stet prove
    stet release        # writes the site to site/dist

## Using it

- **Slate.** Click dots in the brass guide, or use the keys below. On a phone, tap a window and press its dots in the close-up. The hints go from rings to trace, to the reader's cells for you to mirror, to print alone. Turn the sheet over at any time for a debrief, and back to mend it.
- **Labels.** Choose one of seven lessons, or add a label. Each keeps its own sheet.
- **Letter table.** A teacher enters lines such as `क = 13`. A letter can have several cells (`ऋ = 5 1235`), and letters can share theirs (`आ ा = 345`). A label is spelled with the longest letter that fits at each point, and follows later changes to the table.

| Keys | What they do |
|-|-|
| Q W, A S, Z X | Press the dot in that place. 1 to 6 press it by its number |
| Space, Enter, the arrows | Next cell, next line, move the stylus |
| G, Shift+G | Move the guide down or up |
| T | Turn the sheet |
| Backspace, Ctrl+Z, Ctrl+Shift+Z | Flatten the cell, undo, redo |
| L, N, ? | Describe the line, take a fresh sheet, help |

## What counts as an error

The brief names four kinds without defining them, so these definitions are ours. Each case is one error.

- **Mirrored cell:** its two columns are swapped.
- **Slipped row:** a cell's dots are a row too high or too low, or a line or part of one is on the wrong line of the sheet. Lines that follow a slipped one at the right distance aren't counted again.
- **Skipped cell:** a letter or a space is left out, a letter's window is left blank, or a window is passed over. On an unfinished sheet, each unwritten cell with dots is one.
- **Stray dots:** a cell has all its dots and more, or there are dots where there should be none.
- The rest are **missing dots**, a **wrong cell**, and a **backward line**, which was punched from the left.

Part of a line has slipped if it's on the line above or below, in windows that the label doesn't need there, and its own windows are blank. That's one slipped row, and the line is otherwise judged as if those cells were in the same windows of their own line. So a skip or a faulty cell adds one error under its own name, whether it's before, inside or after the part. **At least one of the part's cells has to be exactly right** once it's put back. Otherwise it's taken for a scribble, and its cells are stray dots. Each cell of a slipped part is marked as slipped, in the comparison and on the sheet where it landed, unless it has a fault of its own to show.

When a sheet can be explained in several ways, the debrief prefers fewer errors, and then the likelier ones. That isn't always what the writer did.

## The rules that it keeps

The rules are in site/src/rules, the state is in site/src, and the views are in site/src/views.

**Proved,** of the rules, for every call that returns:

- Turning the sheet reverses the order of each line's cells and swaps the two columns of each, and changes nothing else. Turning it twice gives the same sheet.
- On a sheet that's otherwise perfect, one skipped cell of any of the three kinds gives exactly one error, which is called a skip.
- The debrief finds no errors if and only if the sheet has exactly the wanted cells.
- Aligning a line uses each wanted and each written cell once and in order, and no other alignment has a lower total cost for its errors.
- A cell that's paired with a wanted one is called mirrored just when it's that cell's mirror image and differs from it.
- A press adds just its own dot. No move changes any cell but the one under the stylus, and only pressing and flattening change that. A sheet that's face up can't be written on.
- A label that's accepted fits the sheet, with a spare window on each line for a skip.

**Only tested:**

- Every action has a key, or is an ordinary control that Tab reaches, and each move is described in words. Nobody has tried it with a screen reader.
- Spelling a label into the wanted cells, reading cells back as print, and reading a teacher's table.
- Finding slipped rows and backward lines, and how a skip is counted beside other errors, such as a slipped part of its line.
- The description of a turned sheet reads out every line that has dots, once, from top to bottom.
- The debrief's sentences, all that's drawn, undo and saving.

## Limits

- English is the 26 letters, uncontracted. Capitals are written as small letters, and digits and punctuation need a teacher's table.
- The Devanagari sample was written from memory of Bharati braille, and **hasn't been checked against Nepal's standard.** A table has no rules of context, such as for a vowel that follows a consonant in full. Devanagari is tested as text, but we had no font with which to look at it.
- Slipped parts are put back one at a time. Where several compete for the same cells, or whole lines have moved too, that can miss the account with the fewest errors.
- A label keeps its Clean badge once it has earned it. Undo doesn't outlast a reload or a change of label.

## Stet's parts

The page uses the starter's look, icons, tabs, dialog, toasts, tooltips, shortcuts and extra/undo. It leaves out these, which might seem to fit:

- extra/diff_view compares text, and can't show this alignment of cells or its kinds of error.
- extra/data_table is for rows of records. The letter table is plain text, so that a teacher can paste and share it, and is shown as a chart that wraps.
- extra/zoomable takes the arrow keys and double clicks, which the stylus needs. The close-up does its job.
