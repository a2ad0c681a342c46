import ./helpers { cells, devanagari_sample, lesson_text, sheet_of, table_of, written }
import ./letter_table { english }

fn reviewed(label: Str, front: Sheet, letters: Alphabet = english) -> List<LineReview> {
  assigned = Assignment(label, letters)
  review_lines(assigned, front, Debrief(assigned.wanted(), front))
}

fn findings(label: Str, text: Str) -> List<Text> {
  reviewed(label, written(text)).flat_map(line => line.findings.map(finding => finding.text))
}

test "a faulty cell is explained, with what a reader takes it for" {
  expect findings("rice", "rIce")
    == ["Cell 2 should be “i”, but its columns are swapped. It reads as “e”."]
  expect findings("rice", "rime") == ["Cell 3 should be “c”, but has stray dot 3. It reads as “m”."]
  expect findings("rice", "lice") == ["Cell 1 should be “r”, but lacks dot 5. It reads as “l”."]
  expect findings("kit", "bit")
    == ["Cell 1 should be “k”, but has dots 1-2 in place of dots 1-3. It reads as “b”."]
}

const with_digits = table_of("e = 15\ni = 24\n5 = 3456 15\n9 = 3456 24")

fn first_line(label: Str, letters: Alphabet, punched: [Cell]) -> LineReview {
  reviewed(label, sheet_of([punched.list()]), letters)[0]
}

test "a faulty cell is read together with its neighbors" {
  expect first_line("5", with_digits, cells("3456 24")).findings[0].text
    == "Cell 2 should be “5”, but its columns are swapped. It reads as part of “9”."
  expect first_line("के", devanagari_sample, cells("13 24")).findings[0].text
    == "Cell 2 should be “े”, but its columns are swapped. It reads as “ि”."
}

test "whatever is punched in a cell, its sentence names the letter that a reader finds there" (
  found: Cell,
) {
  (label, letters) =
    each(("5i", with_digits), ("स्ते", devanagari_sample), ("कृपा", devanagari_sample))
  wanted = alphabet.cells_of(letters.spell(label))
  for at in 0..wanted.size {
    if found == wanted[at] { continue }
    punched = wanted[..at] + [found] + wanted[at + 1..]
    sentence = first_line(label, letters, punched).findings[0].text
    print = Line { letters: letters.read(punched) }.captions()[at].print
    if print == " " or print == alphabet.unreadable {
      expect not sentence.contains("It reads as")
    } else {
      expect sentence.contains("It reads as") and sentence.ends_with(" “{print}”.")
    }
  }
}

test "each kind of skip has its own sentence" {
  expect findings("a cup", "acup") == ["At cell 2, the space was left out."]
  expect findings("rice", "ri ce") == ["Cell 3 was passed over, which leaves a gap."]
  expect findings("rice", "ric") == ["Cell 4 should be “e”, but is blank."]
  expect findings("a cup", "a") == ["3 cells are still to be written, and each counts as skipped."]
}

test "each cell that's left out of a letter is a skip, and its sentence names the whole letter" {
  (punched, count) = each(("1345 134 234 2345 15", 1), ("1345 134 2345 15", 2))
  line = first_line("नमस्ते", devanagari_sample, cells(punched))
  expect line.findings
    == List.filled(count, Finding { verdict: :skipped, text: "At cell 3, “स्” was left out." })
  expect line.reading == if count == 1 { "नमसते" } else { "नमते" }
}

test "a sentence calls a sign by its name" {
  (punched, sentence) = each(
    ("15 56 12", "At cell 1, the number sign was left out."),
    ("3456 15 12", "At cell 3, the letter sign was left out."),
    ("3456 15 _ 12", "Cell 3 should be the letter sign, but is blank."),
    ("3456 15 23 12", "Cell 3 should be the letter sign, but its columns are swapped."),
  )
  expect first_line("5b", english, cells(punched)).findings.map(it => it.text) == [sentence]
}

test "a faulty cell can read as a digit, or as a sign" {
  expect first_line("5b", english, cells("3456 24 56 12")).findings[0].text
    == "Cell 2 should be “5”, but its columns are swapped. It reads as “9”."
  expect first_line("vb", english, cells("3456 12")).findings[0].text
    == "Cell 1 should be “v”, but its columns are swapped. It reads as the number sign."
}

test "any skip in a line with an added अ is one error" {
  rightly = cells("45 1 15 13 135 _ 1245 1 35")
  at = each(0, 1, 2, 3, 4, 6, 7, 8)
  (before, after) = (rightly[..at], rightly[at + 1..])
  punched = each(before + after, before + [blank] + after, before + [blank] + rightly[at..])
  expect first_line("भएको गई", devanagari_sample, punched).findings
      .map(it => (it.verdict, it.count))
    == [(Verdict.skipped, 1)]
}

test "cells are numbered by where they are on the sheet" {
  expect findings("salt", "slT")[1] == "Cell 3 should be “t”, but its columns are swapped."
  expect findings("salt", "tlaS".pad_start(16)) == [
    "This was punched from the left. On the back, a line starts at the right.",
    "Cell 16 should be “s”, but its columns are swapped.",
  ]
}

test "a letter that's left out at the sheet's edge is placed before or past the last cell" {
  line = "green tea a cup"
  expect findings(line, "  green tea a cp")[2] == "At cell 16, “u” was left out."
  expect findings(line, "  green tea a cu")[2] == "Past cell 16, “p” was left out."
  expect findings(line, "uc a aet neerg")[3] == "Past cell 1, “p” was left out."
}

test "a slipped row says where it landed" {
  expect findings("salt", "\n\nsalt")[0].starts_with("This landed on line 3.")
  expect findings("salt", "sa\n  lt") == ["2 cells landed on line 2, starting at cell 3."]
}

test "an error beside a slipped part is explained as if the part were on its own line" {
  expect findings("fresh water", "frsh\n     water")
    == ["5 cells landed on line 2, starting at cell 6.", "At cell 3, “e” was left out."]
  expect findings("fresh water", "fre sh\n       water") == [
    "5 cells landed on line 2, starting at cell 8.",
    "Cell 4 was passed over, which leaves a gap.",
  ]
  expect findings("fresh water", "fresh\n      wter")
    == ["4 cells landed on line 2, starting at cell 7.", "At cell 8, “a” was left out."]
  expect findings("fresh water", "fresh\n      watir") == [
    "5 cells landed on line 2, starting at cell 7.",
    "Cell 10 should be “e”, but its columns are swapped. It reads as “i”.",
  ]
  expect findings("bag\nbadge", "bag ge\nba d") == [
    "2 cells landed on line 1, starting at cell 5.",
    "Cell 3 was passed over, which leaves a gap.",
  ]
}

test "the line that a part landed on is still to be written" {
  expect findings(lesson_text("twins"), "fre\n    door") == [
    "4 cells landed on line 2, starting at cell 5.",
    "At cell 2, “i” was left out.",
    "7 cells are still to be written, and each counts as skipped.",
    "10 cells are still to be written, and each counts as skipped.",
  ]
}

test "a line that should be blank is listed only if it has dots" {
  lines = reviewed("tea", written("tia\n\n  b"))
  expect lines.map(line => "{line.title} | {line.reading}")
    == ["Line 1: tea | tia", "Line 3 of the sheet | b"]
  expect lines[1].findings[0].text == "Cell 3, with dots 1-2, isn't part of the label."
}

test "a moved line keeps its number in the label, and strays have theirs on the sheet" {
  expect reviewed("tea", written("     x\n\ntea")).map(line => "{line.title} | {line.reading}")
    == ["Line 1: tea | tea", "Line 1 of the sheet | x"]
}

test "any sheet gets a finding for each kind of error that's counted" (front: Sheet) {
  assigned = Assignment("green tea a cup\nilam", english)
  outcome = Debrief(assigned.wanted(), front)
  found =
    review_lines(assigned, front, outcome).flat_map(line => line.findings.map(it => it.verdict))
  for kind in Verdict.all[1..] { expect found.has(kind) == (outcome.count(kind) > 0) }
}

type Mishap =
  | exchange(line: LineIndex, from: sheet.CellIndex)  // This swaps the rest with the next line's.
  | scribble(line: LineIndex, index: sheet.CellIndex)

const tea_label = "green tea\ncup\nilam hills"

// The label's lines after these mishaps, as print.
fn spoiled(mishaps: [Mishap]) -> List<Text> {
  var rows = List.filled_by(
    sheet.line_count,
    line => (tea_label.lines().get(line) else "").pad_end(cells_per_line).into_bytes(),
  )
  for mishap in mishaps {
    match mishap {
      :exchange(line, from) => for index in from..cells_per_line {
        next = (line + 1) % sheet.line_count
        (rows[line][index], rows[next][index]) = (rows[next][index], rows[line][index])
      }
      :scribble(line, index) => rows[line][index] = 'x'
    }
  }

  rows.map(row => row.utf8_lossy())
}

fn announced(label: Str, front: Sheet) -> Text {
  announcement(Debrief(Assignment(label, english).wanted(), front), front, english)
}

test "every line that has dots is read out, once and from top to bottom" (mishaps: List<Mishap>) {
  rows = spoiled(mishaps)
  said = announced(tea_label, written(rows.join("\n")))
  quoted = said.split_text("“").list()[1..].map(rest => Text(rest.cut_text("”").0))
  expect quoted == rows.filter(row => not row.is_blank()).map(row => Text(row.trim()))
}

// The claims say nothing of a call that panics, and a random sheet seldom has a slip to find.
test "a sheet with slipped, backward and scribbled lines always gets its review" (
  mishaps: List<Mishap>,
  backward: List<LineIndex>,
) {
  var front = written(spoiled(mishaps).join("\n"))
  for line in backward { front.lines[line].reverse() }
  compared = reviewed(tea_label, front).flat_map(line => line.comparisons)
  expect compared.count(it => (it.step.found() else blank) != blank)
    == front.lines.sum(cells => cells.count(cell => cell != blank))
}

test "the description ends with how the sheet did" {
  expect announced(lesson_text("twins"), written("fire door\nwide jar\nfresh\n      water"))
    == "A reader finds “fire door”, “wide jar”, “fresh”, “water”. 1 error."
  expect announced("tea", Sheet {}) == "A reader finds nothing. 3 errors."
}

const doors = Assignment(lesson_text("doors"), english, marks_capitals: true)

// The lesson is written cleanly, but for this line.
fn doors_with(line: LineIndex, punched: [Cell]) -> List<LineReview> {
  var lines = doors.wanted()
  lines[line] = punched.list()
  front = sheet_of(lines)
  review_lines(doors, front, Debrief(doors.wanted(), front))
}

test "one slip with a sign or a digit is one error, and changes what a reader finds" {
  (line, punched, kind, sentence, reading) = each(
    (
      0,
      "6 1235 135 135 134 _ 1 12",
      Verdict.skipped,
      "At cell 7, the number sign was left out.",
      "Room ab",
    ),
    (
      0,
      "3 1235 135 135 134 _ 3456 1 12",
      Verdict.mirrored,
      "Cell 1 should be the capital sign, but its columns are swapped. It reads as “'”.",
      "'room 12",
    ),
    (
      1,
      "6 14 123 1 234 234 _ 3456 15 12",
      Verdict.skipped,
      "At cell 10, the letter sign was left out.",
      "Class 52",
    ),
    (
      1,
      "6 14 123 1 234 234 _ 3456 24 56 12",
      Verdict.mirrored,
      "Cell 9 should be “5”, but its columns are swapped. It reads as “9”.",
      "Class 9b",
    ),
  )
  lines = doors_with(line, cells(punched))
  expect lines.flat_map(it => it.findings) == [Finding { verdict: kind, text: sentence }]
  expect lines[line].reading == reading
}

test "any skip in the lesson that has signs is one error" {
  set_time_limit(120s)
  line = each(0, 1, 2, 3)
  rightly = doors.lines[line].cells()
  for at, cell in rightly {
    (before, after) = (rightly[..at], rightly[at + 1..])
    for punched in [before + after, before + [blank] + after, before + [blank, cell] + after] {
      expect doors_with(line, punched).flat_map(it => it.findings).map(it => (it.verdict, it.count))
        == if punched == rightly { [] } else { [(Verdict.skipped, 1)] }
    }
  }
}
