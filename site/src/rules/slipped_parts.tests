import sim { Sim }
import ./helpers {
  by_kind, lookalike_label, sheet_errors, sheet_of, slip_part, wanted_for, windows_between,
  with_dots, with_slipped_part,
}
import ./lessons { lessons }
import ./verdict { Verdict }

type Fault = left_out | left_blank | passed_over | mirrored | replaced(Cell)

fn with_fault(take cells: List<Cell>, fault: Fault, at: Int) -> List<Cell> {
  match fault {
    :left_out => _ = cells.remove(at)
    :left_blank => cells[at] = blank
    :passed_over => cells.insert(at, blank)
    :mirrored => cells[at] = cells[at].mirrored()
    :replaced(other) => cells[at] = other
  }

  cells
}

// One of these windows has a cell that the fault at `at` didn't spoil.
fn has_right_cell(windows: [Int], fault: Fault, at: Int) -> Bool {
  windows.any(index => index != at or fault == :left_out)
}

test "wherever part of a faulty line slips, that adds one slipped row and nothing else" (
  fault: Fault,
) {
  wanted = wanted_for(lessons[Sim.below(lessons.size)].wording().text)
  home = Sim.below(wanted.count(cells => not cells.is_empty()))
  at = Sim.below(wanted[home].size)
  var lines = copy wanted
  lines[home] = with_fault(wanted[home], fault, at)
  unslipped = sheet_errors(wanted, sheet_of(lines))
  expect unslipped.size == Int(lines != wanted)

  for neighbor in [home - 1, home + 1] {
    onto = LineIndex.of(neighbor) else continue
    from = Sim.below(lines[home].size)
    to = lines[home].size - Sim.below(lines[home].size - from)
    var front = sheet_of(lines)
    moved = slip_part(edit front, home, onto, windows_between(from, to))

    // "satt" with its last t slipped looks just like "sat" and a stray t, which is likelier.
    looks_left_out = fault is :mirrored | :replaced(_)
      and lines != wanted
      and front.lines[home] == sheet_of([with_fault(wanted[home], :left_out, at)]).lines[0]
    expected: List<Verdict> = if looks_left_out {
      [:skipped, :stray]
    } else {
      unslipped + [:slipped]
    }

    if has_right_cell(moved, fault, at) {
      expect by_kind(sheet_errors(wanted, front)) == by_kind(expected)
    }
  }
}

test "wherever part of a line slips on a sheet whose lines have moved, that adds at most one" (
  goes_up: Bool,
  is_start: Bool,
) {
  // One lesson fills the sheet, so it has nowhere to move.
  with_room = lessons.filter(lesson => lesson.id != "pangram")
  wanted = wanted_for(with_room[Sim.below(with_room.size)].wording().text)
  count = wanted.count(cells => not cells.is_empty())
  (gap_at, gap) = (Sim.below(count), 1 + Sim.below(line_count - count))
  moved = sheet_of(wanted[..gap_at] + List.filled(gap, List<Cell>()) + wanted[gap_at..count])
  expect sheet_errors(wanted, moved) == [:slipped]

  for at in 0..count {
    home = if at < gap_at { at } else { at + gap }
    onto = LineIndex.of(if goes_up { home - 1 } else { home + 1 }) else continue
    cut = 1 + Sim.below(wanted[at].size - 1)
    var front = copy moved
    (from, to) = if is_start { (0, cut) } else { (cut, wanted[at].size) }
    _ = slip_part(edit front, home, onto, windows_between(from, to))

    // If the part has slipped back to where a lone moved line belongs, one slip explains both.
    expect sheet_errors(wanted, front) is [:slipped] | [:slipped, :slipped]
  }
}

test "wherever a lesson has a gap, the start or end of any line can slip for one more error" {
  set_time_limit(120s)
  wanted = wanted_for(lessons[each(0..lessons.size)].wording().text)
  for gap_at in 0..min(wanted.count(cells => not cells.is_empty()), line_count - 1) {
    lines = wanted[..gap_at] + [List<Cell>()] + wanted[gap_at..line_count - 1]
    made = 2 + with_dots(wanted) - with_dots(lines)
    for home, cells in lines {
      for cut in 1..cells.size {
        sheets = with_slipped_part(lines, sheet_of(lines), home, 0, cut)
          + with_slipped_part(lines, sheet_of(lines), home, cut, cells.size)
        for front in sheets { expect sheet_errors(wanted, front).size <= made }
      }
    }
  }
}

test "however a label's lines have moved, and however far they go, a slipped part is one error" (
  is_finished: Bool,
) {
  set_time_limit(120s)
  wanted = lookalike_label()
  var free: List<Int> = [0, 1, 2, 3, 4, 5], drift = 0, moves = 0
  var needed = List.filled(line_count, List<Cell>()), lines = List.filled(line_count, List<Cell>())
  for at, cells in wanted.filter(cells => not cells.is_empty()) {
    line = free.remove(Sim.below(free.size))
    if line != at and line - at != drift { moves += 1 }
    drift = line - at
    needed[line] = cells
    lines[line] = cells[..if is_finished { cells.size } else { 1 + Sim.below(cells.size) }]
  }

  made = moves + 1 + with_dots(wanted) - with_dots(lines)
  for home, cells in lines {
    if cells.is_empty() { continue }
    from = Sim.below(cells.size)
    to = cells.size - Sim.below(cells.size - from)
    for front in with_slipped_part(needed, sheet_of(lines), home, from, to) {
      expect sheet_errors(wanted, front).size <= made
    }
  }
}

test "wherever a row is dropped on an unfinished sheet, only that and what's unwritten count" {
  set_time_limit(120s)
  wanted = wanted_for(lessons[each(0..lessons.size)].wording().text)
  for home in 0..line_count - 1 {
    for cut in 1..wanted[home].size {
      dropped = List.filled(cut, blank) + wanted[home][cut..]
      found = sheet_errors(wanted, sheet_of(wanted[..home] + [wanted[home][..cut].list(), dropped]))
      expect found.size <= 1 + with_dots(wanted[home + 1..])
      if found.size == 1 + with_dots(wanted[home + 1..]) {
        expect found.count(kind => kind == :slipped) <= 1
          and found.all(kind => kind is :slipped | :skipped)
      }
    }
  }
}

test "wherever part of a faulty line slips onto an unwritten one, that adds at most one error" (
  fault: Fault,
  goes_up: Bool,
) {
  wanted = wanted_for(lessons[Sim.below(lessons.size)].wording().text)
  upper = Sim.below(wanted.count(cells => not cells.is_empty()) - 1)
  (home, onto) = if goes_up { (upper + 1, upper) } else { (upper, upper + 1) }
  at = Sim.below(wanted[home].size)
  var lines = wanted.map(cells => if Sim.below(2) == 0 { cells.list() } else { List<Cell>() })
  lines[home] = wanted[home]
  lines[onto].clear()
  unwritten = with_dots(wanted) - with_dots(lines)
  lines[home] = with_fault(wanted[home], fault, at)
  made = unwritten + Int(lines[home] != wanted[home])

  var front = sheet_of(lines)
  windows = windows_between(0, lines[home].size).filter(_ => Sim.below(2) != 0)
  moved = slip_part(edit front, home, onto, windows)

  // If all of the line has gone, then it has moved, and that has a rule of its own.
  if has_right_cell(moved, fault, at) and not is_blank(front.lines[home]) {
    expect sheet_errors(wanted, front).size <= made + 1
  }
}

test "a skip adds at most one error to a faulty line that has moved or runs backward" (
  fault: Fault,
  is_backward: Bool,
) {
  // These lines are long enough to be recognized with two faults.
  wanted = wanted_for("fresh water\ncough syrup")
  faulty = with_fault(wanted[1], fault, Sim.below(wanted[1].size))
  onto = 1 + Sim.below(line_count - 1)
  for skip in [Fault.left_out, :left_blank, :passed_over] {
    var counts = List<Int>()
    for cells in [faulty, with_fault(faulty, skip, Sim.below(faulty.size))] {
      var front = sheet_of([wanted[0], cells])
      in_place = sheet_errors(wanted, front)
      if is_backward { front.lines[1].reverse() }
      front.lines.swap(1, onto)
      slips = List.filled(Int(onto != 1), Verdict.slipped)
        + List.filled(Int(is_backward), Verdict.backward)
      found = sheet_errors(wanted, front)
      expect by_kind(found) == by_kind(in_place + slips)
      counts.push(found.size)
    }

    expect counts[1] <= counts[0] + 1
  }
}
