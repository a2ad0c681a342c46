import ./assignment { Assignment }
import ./letter_table { english }

test "every lesson fits the sheet as it's written, and has its own id" {
  for lesson in lessons {
    expect Assignment(lesson.text, english).lines.map(line => line.print()).join("\n")
      == lesson.text
    expect lessons.count(other => other.id == lesson.id) == 1
  }
}

test "the last lesson has every letter" {
  expect "abcdefghijklmnopqrstuvwxyz".bytes.all(
    letter => lessons[lessons.size - 1].text.has(letter)
  )
}
