# Reviews

The three bugs below have been mended, and so have the divided Nepali word and the hint for a letter of two cells. The owner left the other questions as they are, and README.md has them under Limits.

## 2027-01-08, of 447f7d1

**Tried,** through the rules: about 70 odd labels (long words, numbers, capitals, Devanagari and other tables), about 15,000 sheets with known slips, finished and unfinished, and 1,500 scribbles. In Chromium: the keys, an input method, a phone's width, undo, reloads, two tabs, full storage, and changing the table under a label. Words were divided as the ticket says, nothing panicked, and the slowest debrief took 2 s. Not tried: a screen reader, a real Nepali keyboard, or Devanagari by eye.

Sheets are given as a reader finds them, with `_` for a blank window and `⇧` and `#` for the capital and number signs.

### Bugs

**1. On an unfinished line, a mirrored cell can be reported as a run of left-out letters.**

- Input: open "Mirror twins", punch the first letter mirrored (keys 1, 4 and 5, which make `d` for `f`), and turn the sheet.
- Right: 25 errors, of which one is a mirrored cell and 24 are still to be written. SPEC.md has the debrief distinguish mirrored cells, and this lesson is there to teach that slip. Both accounts have 25 errors, so "fewer errors win" doesn't decide it. README.md then prefers the likelier, and one mirrored cell is likelier than five cells left out.
- Seen: "Mirrored cell 0, Skipped cell 25". It says that “f”, “i”, “r”, “e” and the space were each left out at cell 1, and takes the mirrored cell for the d of "door".
- Likewise `fire_door` and then `r` on line 2 gives seven left-out cells, and `fer` on line 1 gives six, with none mirrored. Of the 212 sheets from the lessons that stop just after one mirrored cell, 6 lose it in such a tie.

**2. One slipped part on a sheet whose lines have moved can spoil the whole debrief.**

- Input: "Every letter", started one line too low, with the end of "quickly" a line too high. Line 1 is blank, and lines 2 to 6 are `how_kly`, `quic`, `daft`, `jumping` and `zebras`.
- Right: 5 errors, which are two slipped rows and the three unwritten cells of "vex". The part is in windows that "how" doesn't need, its own are blank, and its cells are right. Either slip alone gives 4 errors. README.md's limit covers only several parts.
- Seen: 29 errors, including 8 wrong cells and 6 of stray dots. No line is said to have moved, so the perfect `daft`, `jumping` and `zebras` are each judged against the next word.
- It happens on a finished sheet too. Add the label "Ward 4", "Kavrepalanchowk", "Nepal", on three lines, and write `⇧ward_#d`, `⇧kavrepalancho-`, a blank line, `wk_pal` and `⇧ne`. That's 2 slipped rows, but it gets 7 errors, and "wk" is called unwritten. Either slip alone gives 1.

### For the owner to decide

These follow README.md's rules, or fall in a gap that it or a claim leaves, but could hurt a user.

- **Dividing a Nepali word can turn its letters into a digit.** With the sample, स्वास्थ्यउपकरणहरू is divided before णहरू. Traced exactly, it's "A clean label", and a reader finds “स्वास्थ्यउपकर-”, “८रू”. README.md names only णे, but it's ण before any digit's cell, so णि reads as ९ too. Should a word be divided elsewhere in that case?
- **A full stop or comma may have a digit's cells, with no warning.** With `[number] = 3456`, `2 = 23`, `4 = 256`, `5 = 26` and `. = 256`, the label "2.5" is clean and reads as “245”. Should such a table or label be refused?
- **"Fewer errors win" also hides mirrored cells.** In "Mirror twins", `fe` for `fi` is two left-out letters and nothing mirrored. That's 7 more of the 212 sheets in bug 1. Should the cells that are still to be written count when an account is chosen?
- **It can name slips that the sheet plainly doesn't have.** In "Kitchen jars", `tea` in the last three windows of line 1 is taken for "salt", moved and backward. With all three words at the ends of their lines, "tea" is said to have landed on line 4, which is blank.
- **Another tab ends Undo.** Take a fresh sheet, and press Space in a second tab. The first says "There's nothing to undo", and the old sheet is gone. README.md names only a reload and a change of label.
- **The hint for a letter of two cells gives each as the whole letter.** It says "“/” is dots 4-5-6", and in the next window "“/” is dots 3-4".

## 2027-01-08, a second review, of 67a031e

The program is the same as above, so that review's findings stand, and aren't repeated.

**Tried,** through the rules: about 16,000 sheets, with backward, shuffled, repeated and one-cell lines, two slipped parts at once, and unfinished lines that had moved or slipped. Also about 90 Nepali words and numbers, and tables with contractions, accents, Greek and more punctuation. In Chromium: sheets, labels and badges that three earlier builds had saved, damaged and blocked storage, double clicks and taps, Caps Lock, keys under a dialog, each of the 576 dots by mouse and then undone, dark and high-contrast colors, a table of 1,525 letters, 300 labels, and a word of 10,000 characters. Nothing panicked, and the old work was kept. Not tried: a screen reader, another browser, or Devanagari by eye.

### Bug

**3. On an unfinished sheet, a slipped row can be reported as a backward line, or not at all.** Like bug 1 it's a tie, but it loses a different slip, so try it when that one is mended.

- Input: in "A medicine bottle", write `cough_syru` on line 1, and drop a row for the last letter, so that line 2 is `__________p`. Turn the sheet.
- Right: 36 errors, which are one slipped row and 35 cells still to be written. The p is just below its own blank window, in one that "one spoon" doesn't need, and is exactly right. That's README.md's slipped part, and dropping a row for `up` gets just this answer. Both accounts have 36 errors, so README.md prefers the likelier. One slipped row is likelier than a missed letter and then a backward line that starts with five blank windows.
- Seen: "Slipped row 0" and "Backward line 1". It says of "one spoon", which hasn't been begun, "This was punched from the left", and ticks the p as that line's.
- Likewise, in "Small words", `this_way_up`, `do_not_ben` and `__________d` has "keep it dry" called backward. In "Mirror twins", `fire_doo` and `________r` gets 18 skips and no slipped row. In "A parcel of books", starting a line too low with `si` gets no slipped row, and seven cells "left out" of "school library".
- Of 537 sheets that stop after one slipped part or moved line, 11 lose it in such a tie.

### For the owner to decide

- **A misnamed sign is taken for a letter, with no warning.** The chart calls it the "number sign". Start from English, and change that entry to `[number sign] = 3456`. The table is saved, with the letters "[number" and "sign]". "Room 12" is then taught without a number sign, and is "A clean label" that reads “Room ab”. Should an unknown name in brackets be refused?
- **Punctuation that a teacher adds to the Devanagari sample can spoil the number after it.** The sample has no `:`, so add `: = 25`, as in English. The time १२:३० is then clean, and reads as “१२ञणचज”, since 25 is also ञ. With `/ = 34`, the date २०८१/०१/०२ reads as “२०८१ऐणजऐणजब”. README.md's limits name neither. Should the form warn of a label that won't read back as its print?
