// The reader's side of the sheet, with a proofreader's notes on it.
import ../desk
import ../rules/alphabet { Alphabet, cells_of, space }
import ../rules/cell { blank }
import ../rules/sheet { Sheet }
import ./geometry { caption_y, cell_pitch, cell_x, cell_y }
import ./paper { Paper }
import ./results { sign }

pub view Front(letters: Alphabet) {
  live front = desk.slate.front()

  <Paper side={@front}>
    <Captions front={@front} letters={letters}/>
    <Marks front={@front}/>
  </Paper>
}

// Boxes each cell that's faulty or slipped, and puts a caret where one was left out. A line's slips
// go in the margin.
view Marks(front: Sheet) {
  for reviewed in desk.reviews key reviewed.line {
    for position, slip in reviewed.slips key position {
      <text
        class="margin-mark"
        data-verdict={slip.verdict().name}
        x="47"
        y={cell_y(reviewed.line) + position * 22}
      >
        {sign(slip.verdict())}
      </text>
    }
    to_gap = if reviewed.slips.has(:backward) { cell_pitch / 2 } else { -cell_pitch / 2 }
    for position, comparison in reviewed.comparisons key position {
      kind = comparison.mark
      (x, y) = (cell_x(comparison.index), cell_y(comparison.line))

      // A slipped cell that landed in an unwritten window has a box of its own.
      is_taken = kind == :skipped and front.lines[comparison.line][comparison.index] != blank
      if comparison.step is :left_out(_) {
        gap = if comparison.is_past_edge { x - to_gap } else { x + to_gap }
        <path class="mark" data-verdict={kind.name} d="M{gap} {y - 28}v60l-7 12m7 -12l7 12"/>
      } else if kind != :right and not is_taken {
        <rect
          class="mark"
          data-verdict={kind.name}
          x={x - 22}
          y={y - 32}
          width="44"
          height="64"
          rx="9"
        />
      }
    }
  }
}

// Prints under each letter what a reader takes it for.
view Captions(front: Sheet, letters: Alphabet) {
  for line, cells in front.lines key line {
    reading = letters.read(cells)
    for position, letter in reading key position {
      if letter == space or letter.is_added { continue }
      index = cells_of(reading[..position]).size
      <text class="caption" x={cell_x(index)} y={caption_y(line)}>{letter.print}</text>
    }
  }
}
