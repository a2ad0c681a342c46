import ./assignment { Assignment }
import ./helpers { cells }
import ./letter_table { english }

test "every lesson fits the sheet as it's written, and has its own id" {
  for lesson in lessons {
    expect Assignment(lesson.text, english, lesson.marks_capitals).lines
        .map(line => line.print())
        .join("\n")
      == lesson.text
    expect lessons.count(other => other.id == lesson.id) == 1
  }
}

test "the seventh lesson has every letter" {
  expect "abcdefghijklmnopqrstuvwxyz".bytes.all(letter => lessons[6].text.has(letter))
}

test "the eighth lesson has capitals, numbers and punctuation" {
  expect Assignment(lessons[7].text, english, lessons[7].marks_capitals).wanted()[..4] == [
    cells("6 1235 135 135 134 _ 3456 1 12"),
    cells("6 14 123 1 234 234 _ 3456 15 56 12"),
    cells("6 1235 234 256 _ 3456 1 2 12 15 245"),
    cells("6 6 1345 135 _ 6 6 15 1345 2345 1235 13456"),
  ]
}
