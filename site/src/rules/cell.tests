import ./helpers { dots }

test "dot numbers are read in any order, and named in order" {
  expect dots("521").describe() == "dots 1-2-5"
  expect dots("6").describe() == "dot 6"
  expect blank.describe() == "no dots"
}

test "anything but distinct numbers from 1 to 6 is refused" {
  expect Cell.parse(each("", "0", "7", "11", "1 2", "a")) is none
}

test "dots 1 to 3 run down the left, and 4 to 6 down the right" {
  expect dots("3").dots() == [Spot { column: 0, row: 2 }]
  expect dots("4").dots() == [Spot { column: 1, row: 0 }]
}

test "e and i, and r and w, are each other's mirror images" {
  expect dots("15").mirrored() == dots("24")
  expect dots("1235").mirrored() == dots("2456")
}

test "a shape is lowered only if all of it stays in the cell" {
  expect dots("145").lowered() == dots("256")
  expect dots(each("13", "16")).lowered() is none
}

test "any cell is described by just its own dots" {
  bits = each(1..64)
  numbers =
    [1, 2, 3, 4, 5, 6].filter(number => (bits >> (number - 1)) % 2 == 1).map(number => "{number}")
  expect dots(numbers.join("")) == Cell { bits: u8(bits) }
  expect Cell { bits: u8(bits) }.describe().cut(' ').1 == numbers.join("-")
}
