// Looks for lines where the stylus wandered into the next row of windows for some of the cells.
import ./accounting {
  accounts_for, has_real_parts, is_faithful, is_true_to, names_moves, reads_line, reads_sheet,
}
import ./alignment { Step }
import ./cell { Cell, blank }
import ./line_report { LineReport, Slip }
import ./placement { find_lines, is_recognizable, report_on }
import ./ranking { Rank, Score, rank }
import ./sheet { CellIndex, LineIndex, Sheet, cells_per_line, is_blank, line_count }

part slipped_part_proofs

// These cells belong to the line `home` of the sheet, but were punched on the line `onto`.
data SlippedPart { home: LineIndex, onto: LineIndex, indexes: List<CellIndex> }

// `mended` is `punched` with the parts put back, and the reports name each of them as a slip.
data Account {
  punched: ProofOnly<Sheet>,
  mended: Sheet,
  parts: List<SlippedPart> = [],
  reports: List<LineReport>,
}

// The best account that's found with such cells put back, or none if that's no better than
// `placed`, in which only whole lines have moved.
pub fn rejoin(wanted: [List<Cell>], front: Sheet, placed: [LineReport]) -> List<LineReport>? {
  proved require reads_sheet(placed, wanted, front) and placed.all(report => report.is_whole())
  proved require names_moves(placed, wanted)
  claim if result is some(reports) { is_faithful(reports, wanted, front) }

  start = Account { punched: proof_only(front), mended: front, reports: placed }
  var found = start.searched(wanted)

  // Taking a line's cells for a lone part can hide a better account, so that's tried separately.
  gathered = start.with_lone_parts(wanted)
  if not gathered.parts.is_empty() { found.append(gathered.searched(wanted)) }

  found.append(start.with_one_part(wanted))
  found.min_by(reports => rank(reports))
}

// The accounts that come of putting back parts from windows that the label doesn't need.
fn Account.searched(self, wanted: [List<Cell>]) -> List<List<LineReport>> {
  proved require @is_sound(wanted)
  claim every reports in result { is_faithful(reports, wanted, @punched) }

  var found = List<List<LineReport>>()

  for layout in likely_layouts(wanted, @layout(wanted), @mended) {
    // So it doesn't matter which of them turns out best.
    invariant every reports in found { is_faithful(reports, wanted, @punched) }

    from_top = @improved(wanted, layout, neighbors())
    if from_top.parts.is_empty() { continue }

    // Two parts can compete for a cell or a window, so each gets to go first.
    from_bottom = @improved(wanted, layout, neighbors().reversed())

    // Each account stays sound as it's improved, and a sound one is true to the sheet.
    proof {
      a_sound_account_is_true(from_top, wanted)
      a_sound_account_is_true(from_bottom, wanted)
    }

    found.append([from_top.reports, from_bottom.reports])
  }

  found
}

// A line may have moved and then split, or only seem to have moved because most of it slipped. If
// it did both, it was found one line from where it was written.
fn likely_layouts(
  wanted: [List<Cell>],
  as_placed: [List<Cell>],
  front: Sheet,
) -> Set<List<List<Cell>>> {
  var layouts = Set.of([wanted.list(), as_placed.list()])
  if as_placed == wanted { return layouts }
  for line in 1..line_count {
    if is_blank(front.lines[line - 1]) or is_blank(front.lines[line]) { continue }
    var swapped = as_placed.list()
    swapped.swap(line - 1, line)
    _ = layouts.add(swapped)
  }

  layouts
}

// A slipped part can hide where the lines have moved to, so no layout may have them right. These
// accounts each put back one part, and go only by what its two lines of the sheet look like.
fn Account.with_one_part(self, wanted: [List<Cell>]) -> List<List<LineReport>> {
  proved require @is_sound(wanted)
  claim every reports in result { is_faithful(reports, wanted, @punched) }

  var found = List<List<LineReport>>()
  for (home, onto) in neighbors() {
    for part in possible_parts(wanted, @mended, home, onto) {
      next = @with_part(wanted, part) else continue

      // The line that was found there in the end may need other windows.
      loose = loose_cells(next.layout(wanted)[onto], @mended, home, onto)
      if not part.indexes.all(index => loose.has(index)) { continue }
      proof a_sound_account_is_true(next, wanted)
      found.push(next.reports)
    }
  }

  found
}

// For each wanted line that `onto` could be, the likeliest part among the cells that it doesn't
// need. It could also be a gap between the lines, with a few stray dots.
fn possible_parts(
  wanted: [List<Cell>],
  front: Sheet,
  home: LineIndex,
  onto: LineIndex,
) -> List<SlippedPart> {
  proved require are_adjacent(home, onto)
  claim every part in result { part.is_loose_on(front) }

  var parts = List<SlippedPart>()
  lines = wanted.filter(cells => not cells.is_empty())
  for other in lines + [List<Cell>()] {
    loose = loose_cells(other, front, home, onto)
    if loose.is_empty() { continue }
    mended = SlippedPart { home, onto, indexes: loose }.put_back(front)
    rest = mended.lines[onto].count(cell => cell != blank)
    if rest == 0 { continue }  // That's a lone part, or a line that has moved.
    could_be = if other.is_empty() {
      rest <= loose.size
    } else {
      other == wanted[onto] or is_recognizable(report_on(other, mended, onto))
    }

    if not could_be { continue }
    own = lines.min_by(cells => slip_count(report_on(cells, mended, home))) else continue
    part = likeliest_part(own, other, front, home, onto) else continue
    if not parts.has(part) { parts.push(part) }
  }

  parts
}

fn slip_count(report: LineReport) -> Int { report.error_count() - report.alignment.unwritten() }

// Each line, with each line that part of it could land on.
fn neighbors() -> List<(LineIndex, LineIndex)> {
  claim result.all(((home, onto)) => are_adjacent(home, onto))

  var pairs = List<(LineIndex, LineIndex)>()
  for line in 1..line_count { pairs.extend([(line - 1, line), (line, line - 1)]) }
  pairs
}

// A layout has the cells that each line of the sheet is taken to need.
fn Account.improved(
  self,
  wanted: [List<Cell>],
  layout: [List<Cell>],
  pairs: [(LineIndex, LineIndex)],
) -> Account {
  proved require @is_sound(wanted) and pairs.all(((home, onto)) => are_adjacent(home, onto))
  claim result.is_sound(wanted) and result.punched == @punched

  var best = self
  for (home, onto) in pairs {
    part = likeliest_part(layout[home], layout[onto], best.mended, home, onto) else continue
    next = best.with_part(wanted, part) else continue
    if rank(next.reports) < rank(best.reports) { best = next }
  }

  best
}

// Puts back the lone part that does the most good, for as long as there's one that does any.
fn Account.with_lone_parts(self, wanted: [List<Cell>]) -> Account {
  proved require @is_sound(wanted)
  claim result.is_sound(wanted) and result.punched == @punched

  var best = self
  for (home, onto) in neighbors() {
    part = @lone_part(home, onto) else continue
    next = @with_part(wanted, part) else continue
    if rank(next.reports) < rank(best.reports) { best = next }
  }

  if best.parts == @parts { best } else { best.with_lone_parts(wanted) }
}

// A part that has a line of the sheet to itself may be in any windows, even ones that the label
// needs. But if nothing stayed behind, then the whole line has moved instead.
fn Account.lone_part(self, home: LineIndex, onto: LineIndex) -> SlippedPart? {
  proved require are_adjacent(home, onto)
  claim if result is some(part) { part.is_loose_on(@mended) }

  is_as_punched = @parts.all(part => part.home != onto and part.onto != onto)
  if not is_as_punched or is_blank(@mended.lines[home]) { return none }

  var indexes = List<CellIndex>()
  for index, cell in @mended.lines[onto] {
    if cell == blank { continue }
    if @mended.lines[home][index] != blank { return none }
    indexes.push(index)
  }

  if indexes.is_empty() { none } else { SlippedPart { home, onto, indexes } }
}

// Judges the whole sheet afresh. It's none if that leaves any part unrecognizable.
fn Account.with_part(self, wanted: [List<Cell>], added: SlippedPart) -> Account? {
  proved require @is_sound(wanted) and added.is_loose_on(@mended)
  claim if result is some(account) { account.is_sound(wanted) and account.punched == @punched }

  mended = added.put_back(@mended)
  var next = Account {
    punched: @punched,
    reports: find_lines(wanted, mended),
    mended,
    parts: @parts + [added],
  }

  for done, part in next.parts {
    invariant reads_sheet(next.reports, wanted, next.mended)
    invariant names_moves(next.reports, wanted)
    invariant every report in next.reports { names_parts(report, next.parts[..done]) }
    invariant every earlier in next.parts[..done] { earlier.is_home_on(next.mended) }

    spec before = next.reports
    edit report = next.reports[next.index_on(part.home)]
    if not part.is_recognizable(report) { return none }
    report.slips.push(:slipped_part(part.onto, part.indexes))
    prove accounting.drifts(next.reports, wanted) == accounting.drifts(before, wanted)
  }

  proof one_more_part(@punched, @parts, @mended, added, next.mended)
  next
}

// Which of the wanted lines was found on this line of the sheet.
fn Account.index_on(self, line: LineIndex) -> Int {
  @reports.find_where(report => report.line == line) else panic("every line has a report")
}

fn Account.layout(self, wanted: [List<Cell>]) -> List<List<Cell>> {
  List.filled_by(line_count, line => wanted[@index_on(line)])
}

// The run of loose cells that does the two lines most good by being put back. The rest may be
// strays, or letters of the other line that a skip pushed along, so a tie goes to the shortest.
// The line `home` is taken to need the cells `own`, and `onto` to need `other`.
fn likeliest_part(
  own: [Cell],
  other: [Cell],
  front: Sheet,
  home: LineIndex,
  onto: LineIndex,
) -> SlippedPart? {
  proved require are_adjacent(home, onto)
  claim if result is some(part) { part.is_loose_on(front) }

  if own.is_empty() { return none }
  loose = loose_cells(other, front, home, onto)
  var best: SlippedPart? = none, least: Rank? = none
  for size in 1..=loose.size {
    for from in 0..=loose.size - size {
      part = SlippedPart { home, onto, indexes: loose[from..from + size] }
      mended = part.put_back(front)
      report = report_on(own, mended, home)
      if not part.is_recognizable(report) { continue }
      rest = report_on(other, mended, onto)
      ranked = Rank([Score(report).with_slip(:slipped_part(onto, part.indexes)), Score(rest)])
      if least is some(earlier) and earlier <= ranked { continue }
      (best, least) = (part, ranked)
    }
  }

  best
}

// A cell may have wandered if its own window is blank, and it's just above or below that, where
// nothing should be. If a whole line is on one that should be blank, then it has moved instead.
fn loose_cells(needed: [Cell], front: Sheet, home: LineIndex, onto: LineIndex) -> List<CellIndex> {
  claim is_ascending(result)
  claim every index in result {
    front.lines[home][index] == blank and front.lines[onto][index] != blank
  }

  var indexes = List<CellIndex>()
  has_moved = is_blank(front.lines[home]) and needed.is_empty()
  if has_moved { return indexes }
  for index, cell in front.lines[onto] {
    is_intruding = cell != blank and (needed.get(index) else blank) == blank
    if front.lines[home][index] == blank and is_intruding { indexes.push(index) }
  }

  indexes
}

fn SlippedPart.put_back(self, take front: Sheet) -> Sheet {
  proved require @is_loose_on(front)
  claim @is_put_back(front, result)

  for index in @indexes {
    front.lines[@home][index] = replace(edit front.lines[@onto][index], blank)
  }

  front
}

// It takes one cell that's exactly right to tell a part from a scribble. All of its cells have to
// be in the report, so that no other part can carry one on to a third line.
fn SlippedPart.is_recognizable(self, report: LineReport) -> Bool {
  proved require report.found().size == cells_per_line
  claim if result {
    every index in @indexes { report.cell_at(index) != blank }
  }

  claim if result {
    any index in @indexes { report.is_right_at(index) }
  }

  var found = report.alignment.steps.filter(step => step.found() is not none)
  proof found_steps_have_the_cells(report.alignment.steps)
  if report.slips.has(:backward) { found.reverse() }
  steps = @indexes.map(index => found[index])
  steps.any(step => step.verdict() == :right) and steps.all(step => step.found() != blank)
}
