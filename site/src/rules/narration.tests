import ./alphabet { Alphabet, Letter, Sign }
import ./assignment { Assignment }
import ./cell { Cell }

type Spelling = List<Cell> where 1 <= it.size <= 3

// What a learner should be told, window by window, of a letter or sign with these cells.
fn hints_for(name: Str, spelling: [Cell]) -> List<Text> {
  if spelling is [only] {
    return ["{name.replace("the", "The")} is {only.describe()}."]
  }

  List.filled_by(spelling.size, at => {
    "Part {at + 1} of {spelling.size} of {name} is {spelling[at].describe()}."
  })
}

test "the hints teach each letter and sign just as the table has it" (
  letter: Spelling,
  sign: Spelling,
) {
  // A table's cells all have dots.
  (x, capital) =
    (letter.map(it => it.with_dot(cell.spots[0])), sign.map(it => it.with_dot(cell.spots[5])))
  letters = Alphabet {
    letters: [Letter { print: "x", cells: x }],
    signs: Map.of([capital], it => (Sign.capital, it)),
  }

  assigned = Assignment("x\nXxx", letters, marks_capitals: true)
  targets = List.filled_by(16, index => assigned.target(1, opposite(index)))
  expect targets.filter_map(target => target.map(it => hint(it)))
    == hints_for("the capital sign", capital)
      + hints_for("“X”", x)
      + hints_for("“x”", x)
      + hints_for("“x”", x)
}
