// A braille cell, as it looks from whichever side of the paper is facing you.
import json { Json }
import unicode

pub type Column = Int where 0 <= it <= 1
pub type Row = Int where 0 <= it <= 2

// One of the six places in a cell. Column 0 is on the left, and row 0 is at the top.
pub data Spot { column: Column, row: Row }

// These are in the order of the dots' numbers on the reader's side.
pub const spots: List<Spot> = List.filled_by(6, i => Spot { column: i / 3, row: i % 3 })

// Where this spot is when you look from the other side of the paper.
pub fn Spot.mirrored(self) -> Spot { Spot { column: 1 - @column, row: @row } }

// The number that a reader knows this spot by: 1 to 3 down the left, and 4 to 6 down the right.
pub fn Spot.number(self) -> Int { @column * 3 + @row + 1 }

table bit_at(column: Column, row: Row) -> u8 {
  0 | 0 => 1
  0 | 1 => 2
  0 | 2 => 4
  1 | 0 => 8
  1 | 1 => 16
  1 | 2 => 32
}

type Bits = u8 where it < 64

pub type Cell { bits: Bits }
pub Cell is Json

pub const blank = Cell { bits: 0 }

pub fn Cell.has(self, spot: Spot) -> Bool { (@bits & bit_at(spot.column, spot.row)) != 0 }

// A cell is nothing but its dots, so a claim about those says all there is to say.
pub proof fn dots_make_the_cell(a: Cell, b: Cell) {
  claim (a == b) == every spot: Spot { a.has(spot) == b.has(spot) }
  claim every spot: Spot { not blank.has(spot) }

  prove (a == b) == every column in 0..2 {
    every row in 0..3 { a.has(Spot { column, row }) == b.has(Spot { column, row }) }
  }
}

pub fn Cell.with_dot(self, spot: Spot) -> Cell {
  claim every other: Spot { result.has(other) == (@has(other) or other == spot) }

  Cell { bits: @bits | bit_at(spot.column, spot.row) }
}

// The dots of this cell that the other one lacks.
pub fn Cell.without(self, other: Cell) -> Cell {
  claim every spot: Spot { result.has(spot) == (@has(spot) and not other.has(spot)) }

  Cell { bits: @bits & ~other.bits }
}

// The same cell from the other side of the paper.
pub fn Cell.mirrored(self) -> Cell {
  claim every spot: Spot {
    result.has(spot) == @has(Spot { column: 1 - spot.column, row: spot.row })
  }

  Cell { bits: ((@bits & 0b111) << 3) | (@bits >> 3) }
}

// Each dot of `upper` is one row further down in `lower`, which has no others.
pub spec fn is_a_row_below(lower: Cell, upper: Cell) -> Bool {
  every column in 0..2 {
    not lower.has(Spot { column, row: 0 })
      and lower.has(Spot { column, row: 1 }) == upper.has(Spot { column, row: 0 })
      and lower.has(Spot { column, row: 2 }) == upper.has(Spot { column, row: 1 })
      and not upper.has(Spot { column, row: 2 })
  }
}

// The same shape one row further down, or none if that would push a dot out of the cell.
pub fn Cell.lowered(self) -> Cell? {
  claim every other: Cell { (result == other) == is_a_row_below(other, self) }
  claim (result is none) == (@has(Spot { column: 0, row: 2 }) or @has(Spot { column: 1, row: 2 }))

  if (@bits & 0b100_100) != 0 { return none }
  Cell { bits: @bits << 1 }
}

// Reads dot numbers such as "125", in any order and any script. A repeated number is taken for a
// typing mistake.
pub fn Cell.parse(numbers: Str) -> Cell? {
  if numbers.is_empty() { return none }
  var cell = blank
  for digit in numbers.chars {
    number = try unicode.digit_value(digit)
    spot = try spots.get(number - 1)
    if cell.has(spot) { return none }
    cell = cell.with_dot(spot)
  }

  cell
}

pub fn Cell.dots(self) -> List<Spot> {
  claim every spot: Spot { result.has(spot) == @has(spot) }

  spots.filter(spot => @has(spot))
}

// Names the dots as a reader would, as in "dots 1-2-5".
pub fn Cell.describe(self) -> Text {
  numbers = @dots().map(spot => "{spot.number()}")
  match numbers.size {
    0 => "no dots"
    1 => "dot {numbers[0]}"
    else => "dots {numbers.join("-")}"
  }
}
