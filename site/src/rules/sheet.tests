import ./helpers { dots }

test "what's punched from the right is read from the left, with its columns swapped" {
  var back = Sheet {}
  back.lines[1][15] = dots("245")
  back.lines[1][14] = dots("15")

  var front = Sheet {}
  front.lines[1][0] = dots("125")
  front.lines[1][1] = dots("24")
  expect back.turned() == front
  expect front.turned() == back
  expect Sheet {}.is_blank() and not back.is_blank()
}
