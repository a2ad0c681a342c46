// Looks for slipped parts, where the stylus wandered into the next row of windows for some cells.
//
// There are too many ways to put cells back to try them all. So there are three searches, each for
// one kind of sheet. All three are run, and ranking.stet chooses among the accounts that they give.
//
// - `search_spare_windows` is for parts that landed in windows that the label doesn't need. It can
//   find several, but it relies on a good guess at where the lines are.
// - `search_lone_parts` is for an unfinished sheet, where a part has a line to itself, and so may
//   be in windows that the label does need.
// - `search_hidden_moves` is for a sheet whose lines have moved too, where the part has spoiled
//   that guess. It needs no guess, but finds only one part.
import ./accounting { is_faithful, names_moves, reads_sheet }
import ./alignment { Step }
import ./cell { Cell, blank }
import ./line_report { LineReport }
import ./placement { find_lines, is_recognizable, report_on }
import ./ranking { Rank, Score, rank }
import ./sheet { CellIndex, LineIndex, Sheet, cells_per_line, is_blank, line_count }

part mending
part part_candidates
part slipped_part_proofs

// The best account that has parts put back, if any is found. In `placed`, only whole lines have
// moved.
pub fn find_parts(wanted: [List<Cell>], front: Sheet, placed: [LineReport]) -> List<LineReport>? {
  proved require reads_sheet(placed, wanted, front) and placed.all(report => report.is_whole())
  proved require names_moves(placed, wanted)
  claim if result is some(reports) { is_faithful(reports, wanted, front) }

  start = Account { punched: proof_only(front), mended: front, reports: placed }
  var found = start.search_spare_windows(wanted)
  found.append(start.search_lone_parts(wanted))
  found.append(start.search_hidden_moves(wanted))
  found.min_by(reports => rank(reports).order())
}

// Goes down the sheet and then up it, for each guess at where the lines are.
fn Account.search_spare_windows(self, wanted: [List<Cell>]) -> List<List<LineReport>> {
  proved require @is_sound(wanted)
  claim every reports in result { is_faithful(reports, wanted, @punched) }

  var found = List<List<LineReport>>()

  for layout in likely_layouts(wanted, @layout(wanted), @mended) {
    // So it doesn't matter which of them turns out best.
    invariant every reports in found { is_faithful(reports, wanted, @punched) }

    from_top = @with_spare_parts(wanted, layout, neighbors())
    if from_top.parts.is_empty() { continue }

    // Two parts can compete for a cell or a window, so each gets to go first.
    from_bottom = @with_spare_parts(wanted, layout, neighbors().reversed())

    // Each account stays sound as it's improved, and a sound one is true to the sheet.
    proof {
      a_sound_account_is_true(from_top, wanted)
      a_sound_account_is_true(from_bottom, wanted)
    }

    found.append([from_top.reports, from_bottom.reports])
  }

  found
}

// A line may have moved and then lost a part, or only seem to have moved because most of it
// slipped. If it did both, it was found one line from where it was written.
fn likely_layouts(wanted: [List<Cell>], as_placed: [List<Cell>], front: Sheet) -> Set<Layout> {
  var layouts = Set.of([wanted.list(), as_placed.list()])
  if as_placed == wanted { return layouts }
  for line in 1..line_count {
    if is_blank(front.lines[line - 1]) or is_blank(front.lines[line]) { continue }
    var swapped = as_placed.list()
    swapped.swap(line - 1, line)
    _ = layouts.add(swapped)
  }

  layouts
}

// Takes the pairs of lines in turn, and puts back each one's likeliest part if that does any good.
fn Account.with_spare_parts(
  self,
  wanted: [List<Cell>],
  layout: Layout,
  pairs: [(LineIndex, LineIndex)],
) -> Account {
  proved require @is_sound(wanted) and pairs.all(((home, onto)) => are_adjacent(home, onto))
  claim result.is_sound(wanted) and result.punched == @punched

  var best = self
  for (home, onto) in pairs {
    part = likeliest_part(layout[home], layout[onto], best.mended, home, onto) else continue
    next = best.with_part(wanted, part) else continue
    if next.is_better_than(best) { best = next }
  }

  best
}

// Taking a line's cells for a lone part can hide a better account, so this is a search of its own.
// The sheet may have parts in spare windows as well.
fn Account.search_lone_parts(self, wanted: [List<Cell>]) -> List<List<LineReport>> {
  proved require @is_sound(wanted)
  claim every reports in result { is_faithful(reports, wanted, @punched) }

  gathered = @with_lone_parts(wanted)
  if gathered.parts.is_empty() { [] } else { gathered.search_spare_windows(wanted) }
}

// Puts back the lone part that does the most good, for as long as there's one that does any.
fn Account.with_lone_parts(self, wanted: [List<Cell>]) -> Account {
  proved require @is_sound(wanted)
  claim result.is_sound(wanted) and result.punched == @punched

  tried = neighbors().filter_map(((home, onto)) => @with_part(wanted, try @lone_part(home, onto)))
  prove every account in tried { account.is_sound(wanted) and account.punched == @punched }
  best = tried.min_by(account => rank(account.reports).order()) else return self
  if best.is_better_than(self) { best.with_lone_parts(wanted) } else { self }
}

// Each account puts back one part, which is chosen only by what its two lines of the sheet look
// like. The lines are found afterward.
fn Account.search_hidden_moves(self, wanted: [List<Cell>]) -> List<List<LineReport>> {
  proved require @is_sound(wanted)
  claim every reports in result { is_faithful(reports, wanted, @punched) }

  var found = List<List<LineReport>>()
  for (home, onto) in neighbors() {
    for part in possible_parts(wanted, @mended, home, onto) {
      next = @with_part(wanted, part) else continue

      // The line that was found there in the end may need other windows.
      loose = loose_cells(next.layout(wanted)[onto], @mended, home, onto)
      if not part.indexes.all(index => loose.has(index)) { continue }
      proof a_sound_account_is_true(next, wanted)
      found.push(next.reports)
    }
  }

  found
}

// Each line, with each line that part of it could land on.
fn neighbors() -> List<(LineIndex, LineIndex)> {
  claim result.all(((home, onto)) => are_adjacent(home, onto))

  var pairs = List<(LineIndex, LineIndex)>()
  for line in 1..line_count { pairs.extend([(line - 1, line), (line, line - 1)]) }
  pairs
}
