// Small drawings of cells, as a reader finds them.
import ../rules/alphabet { Letter }
import ../rules/cell { Cell, spots }

// Given the cell that was wanted, this marks the dots that differ from it.
pub view Braille(shown: Cell, wanted: Cell? = none) {
  <svg class="braille" viewBox="0 0 20 30" role="img" aria-label={shown.describe()}>
    for spot in spots key spot.number() {
      is_wrong = shown.has(spot) != (wanted else shown).has(spot)
      <circle
        class.raised={shown.has(spot)}
        class.wrong={is_wrong}
        cx={5 + spot.column * 10}
        cy={5 + spot.row * 10}
        r={if shown.has(spot) or is_wrong { 3.6 } else { 1.3 }}
      />
    }
  </svg>
}

pub view Letters(letters: List<Letter>, names_signs: Bool = false, ...ul) {
  <ul class="letters" ...>
    for position, letter in letters key position {
      <li>
        if letter.sign is some(sign) {
          <b role="img" aria-label={sign.title}>{letter.print}</b>
        } else {
          <b>{letter.print}</b>
        }
        <span>
          for index, part in letter.cells key index { <Braille shown={part}/> }
        </span>
        if names_signs and letter.sign is some(sign) {
          <small aria-hidden="true">{sign.title}</small>
        }
      </li>
    }
  </ul>
}
