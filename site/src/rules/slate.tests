import ./helpers { dots }

const top_right = Spot { column: 1, row: 0 }
const bottom_left = Spot { column: 0, row: 2 }

fn after(moves: [Move]) -> Slate {
  var slate = Slate {}
  for move in moves { slate.make(move) }
  slate
}

test "the top right of the rightmost window is dot 1 of the reader's first cell" {
  front = after([:press(top_right), :step(:left), :press(bottom_left)]).front()
  expect front.lines[0][..3] == [dots("1"), dots("6"), blank]
}

test "pressing a dot twice leaves it there, and flattening clears the cell" {
  expect after([:press(top_right), :press(top_right)]).cell() == dots("4")
  expect after([:press(top_right), :press(bottom_left), :flatten]).back.is_blank()
}

test "the guide moves two lines at a time, and the stylus starts again at its top right" {
  slate = after([:place(1, 3), :guide_down, :guide_down, :guide_up])
  expect (slate.line(), slate.index) == (2, 15)
}

test "a new line starts at the right, and never moves the guide" {
  slate = after([:step(:left), :new_line])
  expect (slate.line(), slate.index) == (1, 15)
  expect after([:new_line, :new_line]) fails Refusal.edge_of_guide(:down)
}

test "the stylus stays in the guide, and the guide on the sheet" {
  expect after([:step(:right)]) fails Refusal.edge_of_guide(:right)
  expect after([:step(:up)]) fails Refusal.edge_of_guide(:up)
  expect after([:place(0, 0), :step(:left)]) fails Refusal.edge_of_guide(:left)
  expect after([:guide_up]) fails Refusal.top_of_sheet
  expect after([:guide_down, :guide_down, :guide_down]) fails Refusal.bottom_of_sheet
}

test "a sheet that's face up can only be turned back, and the stylus keeps its place" {
  expect after([:turn_over, :press(top_right)]) fails Refusal.face_up
  expect after([:place(1, 4), :turn_over, :turn_over]) == after([:place(1, 4)])
}
