// Proves that putting slipped parts back never loses, copies or invents a cell.
part of slipped_parts

spec fn are_adjacent(home: LineIndex, onto: LineIndex) -> Bool {
  onto == home - 1 or onto == home + 1
}

spec fn is_ascending(indexes: [CellIndex]) -> Bool {
  every later in 0..indexes.size {
    every earlier in 0..later { indexes[earlier] < indexes[later] }
  }
}

// The part has dots where it landed, and its own windows are blank.
spec fn SlippedPart.is_loose_on(self, side: Sheet) -> Bool {
  are_adjacent(@home, @onto) and is_ascending(@indexes) and every index in @indexes {
    side.lines[@home][index] == blank and side.lines[@onto][index] != blank
  }
}

spec fn SlippedPart.is_home_on(self, side: Sheet) -> Bool {
  every index in @indexes { side.lines[@home][index] != blank }
}

// The two lines have exchanged the part's windows, and no other cell has changed.
spec fn SlippedPart.is_put_back(self, before: Sheet, after: Sheet) -> Bool {
  every line in 0..line_count {
    every index in 0..cells_per_line {
      after.lines[line][index] == before.lines[@exchanged(line, index)][index]
    }
  }
}

spec fn SlippedPart.exchanged(self, line: LineIndex, index: CellIndex) -> LineIndex {
  if not @indexes.has(index) { return line }
  if line == @home { @onto } else if line == @onto { @home } else { line }
}

// The line on which a cell of the mended sheet was punched.
spec fn origin(parts: [SlippedPart], line: LineIndex, index: CellIndex) -> LineIndex {
  claim result == line or parts.any(part => part.home == line and part.indexes.has(index))

  last = parts.last() else return line
  if last.home == line and last.indexes.has(index) { return last.onto }
  origin(parts[..parts.size - 1], line, index)
}

// In this column of windows, `origin` pairs the mended sheet's cells with the punched ones.
spec fn keeps_column(
  punched: Sheet,
  parts: [SlippedPart],
  mended: Sheet,
  index: CellIndex,
) -> Bool {
  none_invented = every line in 0..line_count {
    mended.lines[line][index] == blank
      or mended.lines[line][index] == punched.lines[origin(parts, line, index)][index]
  }

  none_lost = every from in 0..line_count {
    punched.lines[from][index] == blank or any line in 0..line_count {
      mended.lines[line][index] != blank and origin(parts, line, index) == from
    }
  }

  none_copied = every line in 0..line_count {
    every other in 0..line_count {
      line == other
        or mended.lines[line][index] == blank
        or mended.lines[other][index] == blank
        or origin(parts, line, index) != origin(parts, other, index)
    }
  }

  none_invented and none_lost and none_copied
}

spec fn is_mended(punched: Sheet, parts: [SlippedPart], mended: Sheet) -> Bool {
  (every index in 0..cells_per_line { keeps_column(punched, parts, mended, index) })
    and every part in parts {
      are_adjacent(part.home, part.onto)
        and part.is_home_on(mended)
        and every index in part.indexes { origin(parts, part.home, index) == part.onto }
    }
}

// The report's slipped parts are just the parts that belong to its line.
spec fn names_parts(report: LineReport, parts: [SlippedPart]) -> Bool {
  (every part in parts {
    part.home != report.line or report.slips.has(:slipped_part(part.onto, part.indexes))
  })
    and every slip in report.slips {
      if slip is :slipped_part(onto, indexes) {
        parts.has(SlippedPart { home: report.line, onto, indexes })
          and any index in indexes { report.is_right_at(index) }
      }
    }
}

spec fn Account.is_sound(self, wanted: [List<Cell>]) -> Bool {
  is_mended(@punched, @parts, @mended)
    and reads_sheet(@reports, wanted, @mended)
    and names_moves(@reports, wanted)
    and every report in @reports { names_parts(report, @parts) }
}

proof fn one_more_part(
  punched: Sheet,
  parts: [SlippedPart],
  before: Sheet,
  added: SlippedPart,
  after: Sheet,
) {
  require is_mended(punched, parts, before)
  require added.is_loose_on(before) and added.is_put_back(before, after)
  require every part in parts { part.is_home_on(after) }
  claim is_mended(punched, parts + [added], after)

  prove every index in 0..cells_per_line {
    keeps_column(punched, parts + [added], after, index)
  } by {
    // No earlier part has lost a cell, so this one's cells are where they were punched.
    prove if added.indexes.has(index) { origin(parts, added.onto, index) == added.onto }
    prove every line in 0..line_count {
      after.lines[line][index] == blank
        or origin(parts + [added], line, index)
          == origin(parts, added.exchanged(line, index), index)
    }

    prove keeps_column(punched, parts, before, index)
    cases added.indexes.has(index)
  }
}

proof fn a_sound_account_is_true(account: Account, wanted: [List<Cell>]) {
  require account.is_sound(wanted)
  claim is_faithful(account.reports, wanted, account.punched)

  (punched, parts, mended, reports) =
    (account.punched, account.parts, account.mended, account.reports)
  prove every report in reports {
    every index in 0..cells_per_line { report.line_of(index) == origin(parts, report.line, index) }
  }

  prove every line in 0..line_count {
    every index in 0..cells_per_line {
      if punched.lines[line][index] != blank {
        reports.count(report => report.has_cell(line, index)) == 1
      }
    }
  } by {
    one_report_has_the_cell(account, line, index)
  }
}

proof fn one_report_has_the_cell(account: Account, from: LineIndex, index: CellIndex) {
  require keeps_column(account.punched, account.parts, account.mended, index)
  require accounting.has_each_line_once(account.reports)
  require every report in account.reports {
    report.line_of(index) == origin(account.parts, report.line, index)
      and report.cell_at(index) == account.mended.lines[report.line][index]
  }

  require account.punched.lines[from][index] != blank
  claim account.reports.count(report => report.has_cell(from, index)) == 1

  (parts, mended, reports) = (account.parts, account.mended, account.reports)
  prove every line in 0..line_count {
    if mended.lines[line][index] != blank and origin(parts, line, index) == from {
      reports.count(report => report.has_cell(from, index)) == 1
    }
  } by {
    accounting.each_line_has_a_report(reports, line)
  }
}

proof fn found_steps_have_the_cells(steps: [Step]) {
  spec kept = steps.filter(step => step.found() is not none)
  spec cells = steps.filter_map(step => step.found())
  claim kept.size == cells.size and every at, step in kept { step.found() == cells[at] }

  if not steps.is_empty() { found_steps_have_the_cells(steps[..steps.size - 1]) }
}
