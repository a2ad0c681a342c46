// Picks out the cells on the line `onto` that could be a slipped part of the line `home`.
part of slipped_parts

// A cell may have wandered if its own window is blank, and it's just above or below that, where
// nothing should be. If a whole line is on one that should be blank, then it has moved instead.
fn loose_cells(needed: [Cell], front: Sheet, home: LineIndex, onto: LineIndex) -> List<CellIndex> {
  claim is_ascending(result)
  claim every index in result {
    front.lines[home][index] == blank and front.lines[onto][index] != blank
  }

  var indexes = List<CellIndex>()
  has_moved = is_blank(front.lines[home]) and needed.is_empty()
  if has_moved { return indexes }
  for index, cell in front.lines[onto] {
    is_intruding = cell != blank and (needed.get(index) else blank) == blank
    if front.lines[home][index] == blank and is_intruding { indexes.push(index) }
  }

  indexes
}

// The run of loose cells that does the two lines most good by being put back. The rest may be
// strays, or letters of the other line that a skip pushed along, so a tie goes to the shortest.
// The line `home` is taken to need the cells `own`, and `onto` to need `other`.
fn likeliest_part(
  own: [Cell],
  other: [Cell],
  front: Sheet,
  home: LineIndex,
  onto: LineIndex,
) -> SlippedPart? {
  proved require are_adjacent(home, onto)
  claim if result is some(part) { part.is_loose_on(front) }

  if own.is_empty() { return none }
  loose = loose_cells(other, front, home, onto)
  var best: SlippedPart? = none, least: Rank? = none
  for size in 1..=loose.size {
    for from in 0..=loose.size - size {
      part = SlippedPart { home, onto, indexes: loose[from..from + size] }
      mended = part.put_back(front)
      report = report_on(own, mended, home)
      if not part.is_recognizable(report) { continue }
      rest = report_on(other, mended, onto)
      ranked = Rank([Score(report).with_slip(:slipped_part(onto, part.indexes)), Score(rest)])
      if least is some(earlier) and not ranked.is_better_than(earlier) { continue }
      (best, least) = (part, ranked)
    }
  }

  best
}

// A part that has a line of the sheet to itself may be in any windows, even ones that the label
// needs. But if nothing stayed behind, then the whole line has moved instead.
fn Account.lone_part(self, home: LineIndex, onto: LineIndex) -> SlippedPart? {
  proved require are_adjacent(home, onto)
  claim if result is some(part) { part.is_loose_on(@mended) }

  is_as_punched = @parts.all(part => part.home != onto and part.onto != onto)
  if not is_as_punched or is_blank(@mended.lines[home]) { return none }

  var indexes = List<CellIndex>()
  for index, cell in @mended.lines[onto] {
    if cell == blank { continue }
    if @mended.lines[home][index] != blank { return none }
    indexes.push(index)
  }

  if indexes.is_empty() { none } else { SlippedPart { home, onto, indexes } }
}

// What else is on the line of the sheet where a part landed.
type Host =
  | line_in_place(List<Cell>)  // The line of the label that belongs there.
  | moved_line(List<Cell>)     // Another line of the label.
  | gap                        // No line, but only stray dots.

table Host.needed(self) -> [Cell] {
  :line_in_place(cells) => cells
  :moved_line(cells)    => cells
  :gap                  => []
}

// This could be what's left on the line `onto`, now that these loose cells have been put back.
fn Host.could_be_left(self, mended: Sheet, loose: SlippedPart) -> Bool {
  left_behind = mended.lines[loose.onto].count(cell => cell != blank)

  // If nothing is left, then that was a lone part or a moved line, and those are found elsewhere.
  left_behind > 0 and match self {
    :line_in_place(_) => true
    :moved_line(cells) => is_recognizable(report_on(cells, mended, loose.onto))

    // It's a gap only if at least half of the cells that were punched there could be the part.
    :gap => left_behind <= loose.indexes.size
  }
}

// The likeliest part beside each host that the line `onto` could have. Neither line is known, so
// `home` is taken for whichever line of the label it's most like, once the loose cells are back.
fn possible_parts(
  wanted: [List<Cell>],
  front: Sheet,
  home: LineIndex,
  onto: LineIndex,
) -> List<SlippedPart> {
  proved require are_adjacent(home, onto)
  claim every part in result { part.is_loose_on(front) }

  lines = wanted.filter(cells => not cells.is_empty())
  hosts = lines.map(cells => {
    if cells == wanted[onto] { Host.line_in_place(cells) } else { Host.moved_line(cells) }
  })

  var parts = List<SlippedPart>()
  for host in hosts + [Host.gap] {
    loose = SlippedPart { home, onto, indexes: loose_cells(host.needed(), front, home, onto) }
    if loose.indexes.is_empty() { continue }
    mended = loose.put_back(front)
    if not host.could_be_left(mended, loose) { continue }
    own = lines.min_by(cells => slip_count(report_on(cells, mended, home))) else continue
    part = likeliest_part(own, host.needed(), front, home, onto) else continue
    if not parts.has(part) { parts.push(part) }
  }

  parts
}

fn slip_count(report: LineReport) -> Int { report.error_count() - report.alignment.unwritten() }
