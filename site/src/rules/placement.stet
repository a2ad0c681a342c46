// Looks for lines that were written in the wrong place, or in the wrong direction.
import ./accounting { drifts, is_new_drift, last_drift, names_moves, reads_line, reads_sheet }
import ./alignment { align }
import ./cell { Cell, blank }
import ./line_report { LineReport }
import ./ranking { Rank, Score, disorder, rank }
import ./sheet { LineIndex, Sheet, is_blank, line_count }

// A placement says which line of the sheet each wanted line is on. There are only 720.
type Placement = List<LineIndex>

// It places this many lines, and no two in the same place.
spec fn places(placement: Placement, count: Int) -> Bool {
  placement.size == count and every later in 0..count {
    every earlier in 0..later { placement[earlier] != placement[later] }
  }
}

// Those that put no line where it would have to be taken for a scribble.
fn plausible_placements(matches: [List<Match>]) -> List<Placement> {
  claim every placement in result { places(placement, line_count) }

  var placements: List<Placement> = [[]]
  for count in 0..line_count {
    invariant every placement in placements { places(placement, count) }

    var longer = List<Placement>()
    for start in placements {
      for line in 0..line_count {
        if not start.has(line) and is_plausible(matches, count, line) {
          longer.push(start + [line])
        }
      }
    }

    placements = longer
  }

  placements
}

// How one wanted line compares with one line of the sheet. If either is blank, they can be paired
// anywhere, and nothing has moved.
data Match { report: LineReport, score: Score, has_writing: Bool, is_recognizable: Bool }

// The best account of the sheet in which lines may have moved or run backward.
pub fn find_lines(wanted: [List<Cell>], front: Sheet) -> List<LineReport> {
  require wanted.size == line_count
  claim reads_sheet(result, wanted, front) and names_moves(result, wanted)
  claim every report in result { report.is_whole() }

  matches = wanted.map(cells => List.filled_by(line_count, line => compare(cells, front, line)))
  placements = plausible_placements(matches)
  best = placements.min_by(it => (rank_of(matches, it).order(), disorder(wanted, it)))
    else panic("lines can always stay in place")

  var reports = List.filled_by(line_count, index => matches[index][best[index]].report)
  spec unmarked = reports
  slipped = slipped_lines(matches, best)
  for done, index in slipped {
    invariant every at, report in reports {
      report.line == best[at]
        and report.is_whole()
        and reads_line(report, wanted[at], front)
        and report.found() == unmarked[at].found()
        and report.slips.count_of(:moved) == slipped[..done].count_of(at)
    }

    reports[index].slips.insert(0, :moved)
  }

  prove drifts(reports, wanted) == drifts_in(matches, best)
  reports
}

fn compare(wanted: [Cell], front: Sheet, line: LineIndex) -> Match {
  claim result.report.line == line and reads_line(result.report, wanted, front)
  claim result.report.is_whole() and result.report.slips.count_of(:moved) == 0
  claim result.has_writing
    == (not wanted.is_empty() and result.report.found().any(cell => cell != blank))

  report = report_on(wanted, front, line)
  has_writing = not wanted.is_empty() and not is_blank(front.lines[line])
  Match { is_recognizable: is_recognizable(report), score: Score(report), report, has_writing }
}

// Reads one line of the sheet as the wanted cells, in whichever direction explains it better.
pub fn report_on(wanted: [Cell], front: Sheet, line: LineIndex) -> LineReport {
  claim result.line == line and reads_line(result, wanted, front)
  claim result.slips.is_empty() or result.slips == [:backward]

  found = front.lines[line]
  forward = LineReport { line, alignment: align(wanted, found) }
  if wanted.is_empty() or is_blank(found) { return forward }
  backward = LineReport { line, alignment: align(wanted, found.reversed()), slips: [:backward] }
  is_backward = is_recognizable(backward) and rank([backward]).is_better_than(rank([forward]))
  if is_backward { backward } else { forward }
}

// Most of what's written has to look like the wanted cells, or a scribble could pass for any line.
pub fn is_recognizable(report: LineReport) -> Bool {
  written = report.alignment.steps.filter(step => step.has_dots())
  2 * written.count(step => step.verdict() is :right | :mirrored | :slipped) > written.size
}

fn is_plausible(matches: [List<Match>], index: Int, line: LineIndex) -> Bool {
  found = matches[index][line]
  line == index or not found.has_writing or found.is_recognizable
}

spec fn drifts_in(matches: [List<Match>], placement: Placement) -> [Int?] {
  range_list(0, placement.size).map(at => {
    is_written =
      matches.get(at) is some(row) and row.get(placement[at]) is some(it) and it.has_writing
    if is_written { some(placement[at] - at) } else { none }
  })
}

// After one line has slipped, those that follow it at the right distance aren't new errors.
fn slipped_lines(matches: [List<Match>], placement: Placement) -> List<Int> {
  spec all = drifts_in(matches, placement)
  claim every at in 0..placement.size { result.count_of(at) == Int(is_new_drift(all, at)) }

  var slipped = List<Int>(), drift = 0
  for index, line in placement {
    invariant drift == last_drift(all[..index])
    invariant every at in 0..placement.size {
      slipped.count_of(at) == Int(at < index and is_new_drift(all, at))
    }

    if not matches[index][line].has_writing { continue }
    if line != index and line - index != drift { slipped.push(index) }
    drift = line - index
  }

  slipped
}

fn rank_of(matches: [List<Match>], placement: Placement) -> Rank {
  var scores = List.filled_by(placement.size, index => matches[index][placement[index]].score)
  for index in slipped_lines(matches, placement) { scores[index] = scores[index].with_slip(:moved) }
  Rank(scores)
}
