// The layer's settings and its budget.

import ./helpers { new_machine, report_corrected, report_error, small }

test "a setting that's out of range is refused" {
  expect Layer(Geometry(small), each(-1, 33)) fails :budget
  expect Layer(Geometry(small), 0, page_count: each(-1, (1 << 32) + 1)) fails :page_count
}

test "a raise holds more frames back, and the next report can spend it" {
  var machine = new_machine(small, budget: 0, pages: 8, fill: :numbered)
  expect report_corrected(edit machine, [0, 8, 16]).at_risk.size == 4
  machine.layer.raise_budget(3)
  expect machine.layer.budget_left() == 3 and machine.layer.available_frames() == 21
  expect machine.layer.retired_count() == 0 and machine.layer.frame_of(0) == Frame(0)
  expect report_corrected(edit machine, [256, 264, 272]).retired == [Frame(4), 5, 6]
}

test "a raise is refused for a bad number or for want of frames, and changes nothing" {
  var machine = new_machine(small, budget: 2, pages: 8, fill: :numbered)
  extra = each(Int.min_value(), -1, 31, Int.max_value())
  expect machine.layer.raise_budget(extra) fails :out_of_range
  expect machine.layer.raise_budget(each(23, 30)) fails :too_few_frames
  expect machine.layer.budget_left() == 2 and machine.layer.available_frames() == 22

  machine.layer.raise_budget(22)
  machine.layer.raise_budget(0)
  expect machine.layer.budget_left() == 24 and machine.layer.available_frames() == 0
}

test "a raise first covers frames retired past the budget, and leaves waiting pages theirs" {
  var machine = new_machine(small, budget: 0, pages: 32, fill: :numbered)
  machine.save(1, 0)
  expect report_error(edit machine, 0, :uncorrectable).waiting == [Page(0)]
  machine.layer.unmap(1, 31)
  expect machine.layer.raise_budget(2) fails :too_few_frames
  machine.layer.raise_budget(1)
  expect machine.layer.budget_left() == 0 and machine.read(1, 0) == 100
}
