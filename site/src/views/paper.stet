// One side of the sheet.
import ../rules/sheet { Sheet }
import ./geometry { dot_x, dot_y, sheet_height, sheet_width }

// The guide is wider than the paper, by this much on each side.
const overhang = 26

pub view Paper(side: Sheet, children: view()) {
  <svg class="paper" viewBox="0 0 {sheet_width} {sheet_height}" aria-hidden="true">
    <rect
      class="stock"
      x={overhang}
      width={sheet_width - 2 * overhang}
      height={sheet_height}
      rx="4"
    />
    for line, cells in side.lines key line {
      for index, cell in cells key index {
        for spot in cell.dots() key spot.number() {
          <circle class="dot" cx={dot_x(index, spot)} cy={dot_y(line, spot)} r="7"/>
        }
      }
    }
    children()
  </svg>
}

// The light comes from the top left, so a dent and a bump are shaded in opposite ways.
pub view Shading() {
  <svg class="sr-only" aria-hidden="true">
    <defs>
      <radialGradient id="dent" cx="0.62" cy="0.68" r="0.75">
        <stop offset="0" stop-color="#9a835a"/>
        <stop offset="1" stop-color="#2c2110"/>
      </radialGradient>
      <radialGradient id="bump" cx="0.34" cy="0.3" r="0.78">
        <stop offset="0" stop-color="#fffefa"/>
        <stop offset="0.45" stop-color="#d9c7a0"/>
        <stop offset="1" stop-color="#705a33"/>
      </radialGradient>
      <linearGradient id="brass" x1="0" y1="0" x2="1" y2="0.6">
        <stop offset="0" stop-color="#c79f4b"/>
        <stop offset="0.35" stop-color="#e9cd85"/>
        <stop offset="0.65" stop-color="#cfa955"/>
        <stop offset="1" stop-color="#e2c272"/>
      </linearGradient>
    </defs>
  </svg>
}
