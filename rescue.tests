// Listing and rescuing the pages at risk.

import ./helpers {
  at_risk, flip_and_scrub, flip_corrected_at, large, new_machine, pages_of, report_corrected_at,
  report_failing_row, row,
}
import ./machine { Machine }

test "the list follows writes, saves, shares and unmaps" {
  var machine = new_machine(large, budget: 0, pages: 6, fill: :unwritten)
  report_corrected_at(edit machine, row: 2, column: 9)
  expect at_risk(machine).is_empty()
  report_corrected_at(edit machine, row: 2, column: 9)
  report_failing_row(edit machine, 0)
  expect at_risk(machine) == [Page(0), 1, 4]

  for page in [Page(4), 3, 1] { machine.write(1, page, 0, 42) }
  expect at_risk(machine) == [Page(1), 4, 0]

  machine.save(1, 1)
  for other in [Task(3), 2] { machine.layer.share(1, 4, other) }
  machine.layer.unmap(1, 0)
  expect machine.layer.pages_at_risk() == [
    PageAtRisk { page: 4, frame: 4, owners: [1, 2, 3], has_clean_copy: false },
    PageAtRisk { page: 1, frame: 1, owners: [1], has_clean_copy: true },
  ]
}

test "a page that's mapped or reloaded into a faulty frame is listed" {
  var machine = new_machine(large, budget: 0, pages: 254, fill: :unwritten)
  report_failing_row(edit machine, 127)
  expect at_risk(machine).is_empty()
  machine.map(2, 254)
  flip_and_scrub(edit machine, 0)
  expect at_risk(machine) == [Page(0), 254]
}

// Calls the layer directly, so that no reports are delivered.
fn rescue(edit machine: Machine, limit: Int) -> Rescue {
  with Memory = edit machine.dram { machine.layer.rescue(limit) }
}

test "pages are rescued with no budget, and a raise then retires their frames, lowest first" {
  var machine = new_machine(large, budget: 1, pages: 4, fill: :unwritten)
  for page in [Page(1), 3] { machine.write(1, page, 0, 42) }
  expect machine.layer.available_frames() == 251
  report_failing_row(edit machine, 0)
  expect machine.layer.is_retired(0) and machine.layer.frame_of(0) == Frame(4)
  report_failing_row(edit machine, 1)
  expect at_risk(machine) == [Page(1), 3, 2] and machine.layer.available_frames() == 251

  expect rescue(edit machine, each(-1, Int.min_value())) fails NegativeLimit { .. }
  expect rescue(edit machine, 0) == Rescue { still_at_risk: 3 }
  first = rescue(edit machine, 2)
  expect pages_of(first.moved) == [Page(1), 3] and first.retired.is_empty()
  expect first.still_at_risk == 1 and machine.layer.available_frames() == 251
  second = rescue(edit machine, 2)
  expect pages_of(second.moved) == [Page(2)] and second.retired.is_empty()
  expect second.still_at_risk == 0 and machine.layer.available_frames() == 251

  machine.layer.raise_budget(2)
  expect machine.layer.available_frames() == 249 and machine.layer.retired_count() == 1
  expect rescue(edit machine, 1) == Rescue { retired: [1], still_at_risk: 0 }
  expect rescue(edit machine, 10) == Rescue { retired: [2], still_at_risk: 0 }
  expect not machine.layer.is_retired(3) and machine.layer.available_frames() == 249
}

test "a rescue needs a sound frame, and the frame that it frees stays faulty" {
  var machine = new_machine(large, budget: 0, pages: 256, fill: :unwritten)
  for n in 0..256 { machine.write(1, Page(u32(n)), 0, 42) }
  report_failing_row(edit machine, 0)
  expect rescue(edit machine, each(10, Int.max_value())) == Rescue { still_at_risk: 2 }

  machine.layer.unmap(1, 9)
  rescued = rescue(edit machine, 10)
  expect "{rescued}" == "rescue: 1 still at risk\n  moved page 0 from frame 0 to frame 9"
  machine.map(2, 9)
  expect machine.layer.pages_at_risk() == [
    PageAtRisk { page: 1, frame: 1, owners: [1], has_clean_copy: false },
    PageAtRisk { page: 9, frame: 0, owners: [2], has_clean_copy: true },
  ]

  expect machine.layer.raise_budget(1) fails :too_few_frames
  for extra in [-1, 257] { expect machine.layer.raise_budget(extra) fails :out_of_range }
  machine.layer.raise_budget(0)
}

test "a rescue retires unreadable frames past the budget, and they count against a raise" {
  var machine = new_machine(large, budget: 0, pages: 2, fill: :unwritten)
  machine.write(1, 0, 0, 42)
  machine.layer.share(1, 0, 2)
  report_failing_row(edit machine, 0)
  for address in [0, 4096] { machine.dram.flip(address, :uncorrectable) }

  rescued = rescue(edit machine, each(2, 10))
  expect "{rescued}" == """
    rescue: 0 still at risk
      reloaded page 1 from frame 1 to frame 2
      lost page 0
      retired frames: 0, 1
      harmed tasks: 1, 2
    """
  expect rescued.harmed() == [Task(1), 2] and machine.layer.available_frames() == 253
  machine.layer.raise_budget(3)
  expect machine.layer.budget_left() == 1 and machine.layer.available_frames() == 252
}

test "an unreadable page waits if the store is down, and that's one step" {
  var machine = new_machine(large, budget: 0, pages: 2, fill: :unwritten)
  machine.write(1, 0, 0, 42)
  machine.save(1, 0)
  report_failing_row(edit machine, 0)
  machine.dram.flip(0, :uncorrectable)
  machine.dram.is_store_down = true
  expect rescue(edit machine, 1) == Rescue { retired: [0], waiting: [0], still_at_risk: 1 }
  machine.dram.is_store_down = false
  expect machine.read(1, 0) == 42
}

test "on a condemned row, an unreadable page is lost to a scrub, or waits after a rescue" {
  var machine = new_machine(large, budget: 0, pages: 2)
  machine.save(1, 1)
  for n in [u16(0), 1, 2] { _ = flip_corrected_at(edit machine, row: 0, column: n) }
  flip_and_scrub(edit machine, 0)
  [outcome] = machine.take_outcomes() else panic("one report")
  expect "{outcome}" == """
    uncorrectable error at bank 0, row 0, column 0: its frame is on a line that's known to be failing
      lost page 0
      retired frames: 0
      harmed tasks: 1
    """

  machine.dram.is_store_down = true
  machine.dram.flip(4096, :uncorrectable)
  expect "{machine.rescue(10)}" == """
    rescue: 0 still at risk
      page 1 is waiting to be reloaded
      retired frames: 1
    """
  expect machine.read(1, 1) fails :load_failed
  machine.dram.is_store_down = false
  expect machine.read(1, 1) == 42
}

test "a page that's written while it's at risk goes first, and gets the budget" {
  var machine = new_machine(large, budget: 0, pages: 4, fill: :unwritten)
  report_failing_row(edit machine, 0)
  expect at_risk(machine) == [Page(0), 1]
  machine.write(1, 1, 0, 42)
  expect at_risk(machine) == [Page(1), 0]
  machine.layer.raise_budget(1)
  rescued = rescue(edit machine, 10)
  expect pages_of(rescued.moved) == [Page(1), 0] and rescued.retired == [Frame(1)]
}

test "a rescue keeps its budget for a page that has nowhere to go yet" {
  var machine = new_machine(large, budget: 0, pages: 255, fill: :unwritten)
  report_failing_row(edit machine, 127)
  expect machine.layer.raise_budget(2) fails :too_few_frames
  machine.layer.raise_budget(1)
  expect rescue(edit machine, 10) == Rescue { still_at_risk: 1 }
  machine.layer.unmap(1, 9)
  move = Move { page: 254, from: 254, to: 9 }
  expect rescue(edit machine, 10) == Rescue { moved: [move], retired: [254], still_at_risk: 0 }
}

test "a report spends the budget on a free frame if its page has nowhere to go" {
  var machine = new_machine(large, budget: 1, pages: 255)
  for n in [u16(0), 1] { _ = flip_corrected_at(edit machine, row: 127, column: n) }
  third = flip_corrected_at(edit machine, row: 127, column: 2)
  expect third.diagnosis == :line(row(127)) and third.retired == [Frame(255)]
  expect third.at_risk == [Page(254)] and machine.layer.budget_left() == 0

  machine.layer.unmap(1, 9)
  move = Move { page: 254, from: 254, to: 9 }
  expect machine.rescue(10) == Rescue { moved: [move], still_at_risk: 0 }
  expect machine.layer.available_frames() == 1
}

test "a rescue uses a frame that's held back" {
  var machine = new_machine(large, budget: 0, pages: 255, fill: :unwritten)
  report_failing_row(edit machine, 0)
  machine.layer.raise_budget(1)
  expect machine.layer.available_frames() == 0
  move = Move { page: 0, from: 0, to: 255 }
  expect rescue(edit machine, 10) == Rescue { moved: [move], retired: [0], still_at_risk: 1 }
}

test "the README's rescue" {
  var machine = new_machine(large, budget: 0)
  machine.map(1, 7)
  machine.map(2, 8)
  machine.write(2, 8, 0, 42)
  machine.dram.damage(:line(row(0)), :corrected)
  machine.scrub(0)
  expect at_risk(machine) == [Page(8), 7]
  expect "{machine.rescue(1)}" == "rescue: 1 still at risk\n  moved page 8 from frame 1 to frame 2"
  machine.layer.raise_budget(2)
  expect "{machine.rescue(64)}" == """
    rescue: 0 still at risk
      moved page 7 from frame 0 to frame 3
      retired frames: 0, 1
    """
}
