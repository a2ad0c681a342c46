// The hinged brass guide, whose windows are where the stylus can press.
import ../course
import ../desk
import ../rules/cell { spots }
import ../rules/sheet { CellIndex, cells_per_line, opposite }
import ../rules/slate { GuideRow, guide_rows }
import ./geometry { cell_x, cell_y, dot_pitch, dot_x, dot_y, line_pitch, sheet_height, sheet_width }

const plate_top = 8
const plate_height = guide_rows * line_pitch + 16
const guide_height = plate_top + plate_height

// The plate's outline, and then a hole for each window.
fn plate_path() -> Text {
  var path = "M14 {plate_top}H{sheet_width - 12}q12 0 12 12V{guide_height - 12}q0 12 -12 12H14z"
  for row in 0..guide_rows {
    for index in 0..cells_per_line { path.add(window_path(row, index)) }
  }

  path
}

const plate = plate_path()

// Each side of a window has three notches, which steer the stylus to its dots.
fn window_path(row: Int, index: Int) -> Text {
  down = "a11 11 0 0 1 0 {dot_pitch}".repeat(3)
  up = "a11 11 0 0 1 0 {-dot_pitch}".repeat(3)
  "M{cell_x(index) - 14} {cell_y(row) - 30}h28{down}h-28{up}z"
}

pub view Guide() {
  live top = 100.0 * F64(desk.slate.top_line() * line_pitch) / F64(sheet_height)

  <div class="guide" style.top="{@top}%">
    // A new key plays the hinge's swing again.
    <svg key={desk.slate.stop} viewBox="0 0 {sheet_width} {guide_height}" aria-hidden="true">
      <path class="plate" d={plate} fill-rule="evenodd"/>
      <Fittings/>
      for row in 0..guide_rows {
        for index in 0..cells_per_line { <GuideWindow row={row} index={index}/> }
      }
      <path class="stylus" d={window_path(desk.slate.row, desk.slate.index)}/>
    </svg>
  </div>
}

view Fittings() {
  for knuckle in 0..5 {
    <rect class="hinge" x="2" y={plate_top + 2 + knuckle * 36} width="18" height="36" rx="5"/>
  }
  for x in [42, sheet_width - 42] {
    for y in [plate_top + 10, guide_height - 10] { <circle class="pin" cx={x} cy={y} r="3.5"/> }
  }
  for row in 0..guide_rows {
    <text class="engraving" x={sheet_width - 32} y={cell_y(row) + 6}>
      "← {desk.slate.top_line() + row + 1}"
    </text>
  }
}

// A phone's dots are too small to hit, so there the style sheet sends a tap to the whole window.
view GuideWindow(row: GuideRow, index: CellIndex) {
  <g data-row={row + 1} data-cell={opposite(index) + 1}>
    <Rings row={row} index={index}/>
    <rect
      class="window"
      role="presentation"
      x={cell_x(index) - geometry.cell_pitch / 2}
      y={cell_y(row) - line_pitch / 2}
      width={geometry.cell_pitch}
      height={line_pitch}
      on.click={desk.make(:place(row, index))}
    />
    for spot in spots key spot.number() {
      <circle
        class="notch"
        role="presentation"
        data-dot={spot.mirrored().number()}
        cx={dot_x(index, spot)}
        cy={dot_y(row, spot)}
        r={dot_pitch / 2}
        on.click={
          desk.make(:place(row, index))
          desk.make(:press(spot))
        }
      />
    }
  </g>
}

view Rings(row: GuideRow, index: CellIndex) {
  target = course.traced(desk.slate.top_line() + row, index) else return

  <text class="prompt" x={cell_x(index)} y={geometry.caption_y(row)}>{target.caption.print}</text>
  for spot in target.from_back.dots() key spot.number() {
    <circle class="ring" cx={dot_x(index, spot)} cy={dot_y(row, spot)} r="6"/>
  }
}
