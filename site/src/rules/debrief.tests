import ./cell
import ./helpers { by_kind, cells, errors, lesson_text, sheet_of, skips, wanted_for, written }
import ./line_report { Slip }

const four_jars = lesson_text("jars") + "\nflour"

test "a perfect sheet has no errors, and a blank one has a skip for each letter" {
  expect errors(four_jars, four_jars) == []
  expect errors("a b\nc", "") == [:skipped, :skipped, :skipped]
}

test "a skip anywhere in a full line is one error" {
  line = "green tea a cup"
  at = each(0..line.size)
  left_out = line[..at] + line[at + 1..]
  passed_over = line[..at] + " " + line[at..]
  expect errors("ilam\n{line}", "ilam\n{each(left_out, passed_over)}") == [:skipped]
}

test "a skip among other errors is one more, and the others keep their names" {
  line = "fResh wateR"
  at = each(2, 3, 4, 6, 7, 8)
  skipped = each(
    line[..at] + line[at + 1..],
    line[..at] + " " + line[at..],
    line[..at] + " " + line[at + 1..],
  )
  found = errors("tea\nfresh water", "tEa\n{skipped}\n\n   x")
  expect by_kind(found) == [:mirrored, :mirrored, :mirrored, :skipped, :stray]
}

test "once a line's spare window is used up, a cell that's pushed off the sheet is a skip too" {
  expect errors("green tea a cup", "g reen tea a cup") == [:skipped]
  expect errors("green tea a cup", "g reen t ea a cu") == [:skipped, :skipped, :skipped]
}

test "a skip can leave too little of a moved line to know it by" {
  expect errors("tea", "\ntxa") == [:slipped, :wrong]
  expect errors("tea", "\ntx") == [:skipped, :skipped, :skipped, :stray, :stray]
}

test "moving the guide too far is one error, however many lines follow" {
  expect errors(four_jars, "tea\nrice\n\n\nsalt\nflour") == [:slipped]
  expect errors(four_jars, "\ntea\nrice\n\nsalt\nflour") == [:slipped, :slipped]
}

test "a line that slipped still has its cells checked" {
  expect errors("tea\nrice", "tea\n\nRce") == [:slipped, :mirrored, :skipped]
}

test "lines that changed places, or closed up over a missing one, are found" {
  expect errors("tea\nflour", "flour\ntea") == [:slipped, :slipped]
  expect errors("tea\nof\nilam", "tea\nilam") == [:skipped, :skipped, :slipped]
}

test "writing the missing lines where the debrief puts them never costs another slipped row" {
  lines = four_jars.lines()
  (gap_at, gap) = (each(0..lines.size), each(0..=2))
  for unwritten in 1..1 << lines.size {
    var rows = List.filled(line_count, Text(""))
    for at, line in lines {
      if (unwritten >> at) % 2 == 0 {
        rows[if at < gap_at { at } else { at + gap }] = line
      }
    }

    unfinished = Debrief(wanted_for(four_jars), written(rows.join("\n")))
    for at, line in lines { rows[unfinished.reports[at].line] = line }
    expect errors(four_jars, rows.join("\n"))
      == List.filled(unfinished.count(:slipped), Verdict.slipped)
    expect rows.filter(row => not row.is_empty()).join("\n") == four_jars
  }
}

test "a line that's punched from the left is backward, and its cells may be mirrored too" {
  expect errors("tea", "aet".pad_start(16)) == [:backward]
  expect errors("tea", "AET".pad_start(16)) == [:backward, :mirrored, :mirrored, :mirrored]
}

test "wandering into the next row partway through a line is one error" {
  reports = Debrief(wanted_for("library"), written("lib   y\n   rar")).reports
  expect reports[0].slips == [:slipped_part(1, [3, 4, 5])]
  expect errors("library", "li\n  brary") == [:slipped]
  expect errors("a\nlibrary", "a  rary\nLib") == [:slipped, :mirrored]
}

// The errors in "Mirror twins", given what's on its third line and the one below.
fn twins(third: Str, fourth: Str) -> List<Verdict> {
  errors(lesson_text("twins"), "fire door\nwide jar\n{third}\n{fourth}")
}

test "a skip or a faulty cell beside a slipped part adds one error, under its own name" {
  expect twins("fresh", "      water") == [:slipped]
  expect twins("frsh", "     water") == [:slipped, :skipped]
  expect twins("fre sh", "       water") == [:slipped, :skipped]
  expect twins("fresh", "      wter") == [:slipped, :skipped]
  expect twins("fresh", "      watir") == [:slipped, :mirrored]
  expect errors(lesson_text("top-rows"), "bag ge\nba d\ncabbage") == [:slipped, :skipped]
}

test "a part that's alone on a line that's still unwritten is one slipped row" {
  label = lesson_text("twins")
  expect errors(label, "fire\n     door") == [Verdict.slipped] + skips(17)
  expect errors(label, "fre\n    door") == [Verdict.slipped] + skips(18)
  expect errors(lesson_text("jars"), "tea\nri\n  ce") == [Verdict.slipped] + skips(4)
}

test "a part on an unwritten line isn't called slipped if that makes for more errors" {
  expect errors(lesson_text("top-rows"), "b\n ag") == skips(12)
}

fn slips(label: Str, text: Str) -> List<Slip> {
  Debrief(wanted_for(label), written(text)).reports.flat_map(it => it.slips)
}

test "a part can't be in windows that the label needs if their line holds anything else" {
  label = "library\ncabbage\nschoolbook"
  expect slips(label, "lib\n   rary") == [:slipped_part(1, [3, 4, 5, 6])]
  expect slips(label, "lib\nc  rary") == []
  expect slips(label, "lib\n   rary ok\nschoolbo") == [:slipped_part(1, [8, 9])]
}

test "the rules for scribbles hold on a line that's still unwritten" {
  expect slips("salt\nrice", "sa\n  lT") == [:slipped_part(1, [2, 3])]
  expect slips("salt\nrice", "sa\n  LT") == []
  expect slips("library\ncabbage", "\nlibrxxx") == [:moved]
  expect slips("library\ncabbage", "\nlibxxxx") == []
}

test "a lone part isn't taken for the wrong line's" {
  expect errors(lesson_text("top-rows"), "bag\n   ge\nbad\n\ncabbage") == [:slipped, :slipped]
}

test "one right cell is what tells a slipped part from a scribble" {
  expect errors("salt", "sa\n  lT") == [:slipped, :mirrored]
  expect errors("salt", "sa\n  LT") == [:skipped, :skipped, :stray, :stray]
}

test "the line that a part landed on keeps its own errors" {
  expect errors("cabbage\nbag", "cab\nba gage") == [:slipped, :skipped, :skipped]
  reports = Debrief(wanted_for("salt"), written("sa\n  lt  x")).reports
  expect reports[0].slips == [:slipped_part(1, [2, 3])] and reports[1].count(:stray) == 1
}

test "a part is found even if all that didn't slip was skipped" {
  expect errors("a\nlibrary", "aibrary") == [:slipped, :skipped]
}

test "part of a line can slip when the line has moved or runs backward" {
  expect errors("fresh water", "\n\nfrsh\n     water") == [:slipped, :slipped, :skipped]
  expect errors("fresh water", "            hsrf\n      retaw") == [:backward, :slipped, :skipped]
}

test "most of a line can slip when it follows one that has moved" {
  expect errors("fire door\nfresh water", "\nfire door\nfres\n    h water") == [:slipped, :slipped]
}

test "a slipped part doesn't hide that the lines have moved" {
  expect errors(lesson_text("pangram"), "\nhow kly\nquic\ndaft\njumping\nzebras")
    == [:slipped, :slipped, :skipped, :skipped, :skipped]
}

test "a part that slips into a gap is found, even with a stray cell beside it" {
  label = "cough syrup\none spoon\ntwice a day\nafter food"
  expect errors(label, "cough syrup\n     'oon\none sp\ntwice a").filter(it => it != :skipped)
    == [:slipped, :slipped, :stray]
}

test "a slipped part is found beside a moved line on a finished sheet" {
  wanted = wanted_for("Ward 4\nKavrepalanchowk\nNepal")
  (rest, nepal) = (wanted[2], wanted[3])
  front = sheet_of(wanted[..2] + [[], rest + [cell.blank] + nepal[3..], nepal[..3].list()])
  debrief = Debrief(wanted, front)
  expect (debrief.error_count(), debrief.count(:slipped)) == (2, 2)
}

test "each slipped part is one error, and goes to the line that it best explains" {
  expect errors("a\nlibrary", "a b\nli\n   ary") == [:slipped, :slipped, :skipped]
  expect errors("milk tea\ncup\ngreen tea", "milk te\ncup   tea\ngreen") == [:skipped, :slipped]
}

test "a cell doesn't slip two lines" {
  expect errors("abcde\nab de", "ab de\na\n bcde") == [:skipped, :slipped, :stray]
}

test "a stray dot under an unfinished line isn't a slipped part" {
  var front = written("tea\nrice\nsa")
  front.lines[3][2] = helpers.dots("6")
  debrief = Debrief(wanted_for(lesson_text("jars")), front)
  expect (debrief.error_count(), debrief.count(:skipped), debrief.count(:stray)) == (3, 2, 1)
}

test "a letter that belongs on the next line isn't taken for one that wandered" {
  expect errors("cat\nbat", "c t\nbat") == [:skipped]
}

test "dots on a line that should be blank are strays" {
  expect errors("tea", "tea\n\n\n    a b") == [:stray, :stray]
}

test "a scribble isn't taken for a line that slipped" {
  found = errors("a\nhello", "a\n\nxxxxx")
  expect (found.count(it => it == :skipped), found.count(it => it == :stray), found.size)
    == (5, 5, 10)
}

test "a scribble isn't taken for a backward line, even if half of it fits" {
  expect errors("of", "xx".pad_start(16)) == [:skipped, :skipped, :stray, :stray]
  expect errors("a\ncup", "A{"a".pad_start(15)}\n\ncup") == [:mirrored, :stray, :slipped]
}

test "a line that reads as well either way is taken to run forward" {
  row = "a".repeat(15)
  expect errors("{row}\ncup", " {row}\n\ncup") == [:skipped, :slipped]
}

test "a moved line is recognized even if all of its dots are a row too low" {
  front = sheet_of([[], [], cells("23 2 2356")])
  debrief = Debrief(wanted_for("bag"), front)
  expect (debrief.error_count(), debrief.count(:slipped)) == (4, 4)
}

test "every cell of any sheet is accounted for once" (front: Sheet) {
  wanted = wanted_for(four_jars)
  reports = Debrief(wanted, front).reports
  expect reports.map(report => report.line).sorted() == [0, 1, 2, 3, 4, 5]

  var rejoined = copy front, lifted = List<(Int, Int, Cell)>()
  for report in reports {
    for slip in report.slips {
      :slipped_part(onto, indexes) = slip else continue
      for index in indexes {
        lifted.push((report.line, index, replace(edit rejoined.lines[onto][index], cell.blank)))
      }
    }
  }

  for (line, index, slipped) in lifted {
    expect replace(edit rejoined.lines[line][index], slipped) == cell.blank
  }

  for index, report in reports {
    var found = report.alignment.steps.filter_map(step => step.found())
    if report.slips.has(:backward) { found.reverse() }
    expect found == rejoined.lines[report.line]
    expect report.alignment.steps.filter_map(step => step.wanted()) == wanted[index]
  }
}
