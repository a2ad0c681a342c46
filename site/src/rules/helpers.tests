import ./cell { Cell, blank }

// A cell from its dot numbers, where "_" is a blank one.
pub fn dots(numbers: Str) -> Cell {
  if numbers == "_" { blank } else { Cell.parse(numbers) else panic("those aren't dot numbers") }
}

// A run of cells, such as "125 24 _ 1".
pub fn cells(numbers: Str) -> List<Cell> { numbers.words().list().map(word => dots(word)) }
