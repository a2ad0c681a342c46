// Puts a slipped part back on its own line, and judges the sheet afresh.
part of slipped_parts

// These cells belong to the line `home` of the sheet, but were punched on the line `onto`.
data SlippedPart { home: LineIndex, onto: LineIndex, indexes: List<CellIndex> }

fn SlippedPart.put_back(self, take front: Sheet) -> Sheet {
  proved require @is_loose_on(front)
  claim @is_put_back(front, result)

  for index in @indexes {
    front.lines[@home][index] = replace(edit front.lines[@onto][index], blank)
  }

  front
}

// It takes one cell that's exactly right to tell a part from a scribble. All of its cells have to
// be in the report, so that no other part can carry one on to a third line.
fn SlippedPart.is_recognizable(self, report: LineReport) -> Bool {
  proved require report.found().size == cells_per_line
  claim if result {
    every index in @indexes { report.cell_at(index) != blank }
  }

  claim if result {
    any index in @indexes { report.is_right_at(index) }
  }

  var found = report.alignment.steps.filter(step => step.found() is not none)
  proof found_steps_have_the_cells(report.alignment.steps)
  if report.slips.has(:backward) { found.reverse() }
  steps = @indexes.map(index => found[index])
  steps.any(step => step.verdict() == :right) and steps.all(step => step.found() != blank)
}

// `mended` is `punched` with the parts put back, and the reports name each of them as a slip.
data Account {
  punched: ProofOnly<Sheet>,
  mended: Sheet,
  parts: List<SlippedPart> = [],
  reports: List<LineReport>,
}

// Judges the whole sheet afresh. It's none if that leaves any part unrecognizable.
fn Account.with_part(self, wanted: [List<Cell>], added: SlippedPart) -> Account? {
  proved require @is_sound(wanted) and added.is_loose_on(@mended)
  claim if result is some(account) { account.is_sound(wanted) and account.punched == @punched }

  mended = added.put_back(@mended)
  var next = Account {
    punched: @punched,
    reports: find_lines(wanted, mended),
    mended,
    parts: @parts + [added],
  }

  for done, part in next.parts {
    invariant reads_sheet(next.reports, wanted, next.mended)
    invariant names_moves(next.reports, wanted)
    invariant every report in next.reports { names_parts(report, next.parts[..done]) }
    invariant every earlier in next.parts[..done] { earlier.is_home_on(next.mended) }

    spec before = next.reports
    edit report = next.reports[next.index_on(part.home)]
    if not part.is_recognizable(report) { return none }
    report.slips.push(:slipped_part(part.onto, part.indexes))
    prove accounting.drifts(next.reports, wanted) == accounting.drifts(before, wanted)
  }

  proof one_more_part(@punched, @parts, @mended, added, next.mended)
  next
}

fn Account.is_better_than(self, other: Account) -> Bool {
  rank(@reports).is_better_than(rank(other.reports))
}

// Which of the wanted lines was found on this line of the sheet.
fn Account.index_on(self, line: LineIndex) -> Int {
  @reports.find_where(report => report.line == line) else panic("every line has a report")
}

// The cells that each line of the sheet is taken to need.
type Layout = List<List<Cell>>

fn Account.layout(self, wanted: [List<Cell>]) -> Layout {
  List.filled_by(line_count, line => wanted[@index_on(line)])
}
