// What reports lead to.

import ./geometry { Shape }
import ./helpers {
  address_of, column, flip_corrected_at, large, new_machine, pages_of, patrol, report_corrected,
  report_error, report_unreadable, retired_frames, row, small,
}

test "a report from outside the memory is refused" {
  var machine = new_machine(small, budget: 4)
  address = each(-1, 2048, Int.max_value())
  expect report_error(edit machine, address, :uncorrectable) fails OutsideMemory { .. }
  expect machine.layer.retired_count() == 0
}

// Diagnosis

test "a condemned line's reports don't push other evidence out" {
  var machine = new_machine(Shape { ..small, rows: 256 }, budget: 0)
  _ = report_error(edit machine, 0, :corrected)
  for row in 0..256 { _ = report_error(edit machine, row * 256 + 64, :corrected) }
  expect report_error(edit machine, 0, :corrected).diagnosis == :cell
}

test "uncorrectable errors are evidence too, so the rest of a dying row is saved" {
  var machine = new_machine(small, budget: 4, pages: 8, fill: :numbered)
  for address in [256, 264] { _ = report_error(edit machine, address, :uncorrectable) }
  outcome = report_error(edit machine, 272, :uncorrectable)
  expect pages_of(outcome.moved) == [Page(5), 6, 7] and outcome.lost.is_empty()
}

fn condemned(outcomes: [Outcome]) -> List<Line> {
  outcomes.filter_map(outcome => if outcome.diagnosis is :line(line) { line } else { none })
}

test "three failing rows don't condemn a column" {
  var machine = new_machine(large, budget: 16, pages: 200)
  for line in [row(10), row(50), row(90)] {
    machine.dram.now += 1h
    machine.dram.damage(:line(line), :corrected)
    expect condemned(patrol(edit machine)) == [line]
  }

  expect retired_frames(machine) == [Frame(20), 21, 100, 101, 180, 181]
  expect machine.layer.budget_left() == 10 and machine.layer.pages_at_risk().is_empty()
  machine.dram.damage(:line(row(90)), :uncorrectable)
  expect machine.read(1, 181) == 42
}

test "two failing columns don't help to condemn a row" {
  var machine = new_machine(Shape { ..large, columns: 1024 }, budget: 300)
  for line in [column(5), column(300)] { machine.dram.damage(:line(line), :corrected) }
  expect condemned(patrol(edit machine)) == [column(5), column(300)]
  expect machine.layer.retired_count() == 256

  for n in [u16(900), 901, 902] {
    machine.dram.flip(address_of(machine, 1, n), :corrected)
    [outcome] = patrol(edit machine) else panic("one report")
    if n < 902 {
      expect outcome.diagnosis == :isolated and outcome.retired.is_empty()
    } else {
      expect outcome.diagnosis == :line(row(1)) and outcome.retired.sorted() == [Frame(6), 7]
    }
  }
}

test "the error that condemns a row doesn't count toward its column, but the others there do" {
  var machine = new_machine(large, budget: 16)
  cells: List<(u32, u16)> = [(10, 5), (20, 5), (30, 6), (30, 7), (30, 5)]
  addresses = cells.map(cell => address_of(machine, cell.0, cell.1))
  expect report_corrected(edit machine, addresses).diagnosis == :line(row(30))

  repeat = report_error(edit machine, address_of(machine, 10, 5), :corrected)
  expect repeat.diagnosis == :cell and repeat.retired == [Frame(20)]
  expect report_error(edit machine, address_of(machine, 40, 5), :corrected).diagnosis
    == :line(column(5))
}

test "an earlier error still counts if it only shares a frame with a condemned line" {
  var machine = new_machine(large, budget: 0)
  cells: List<(u32, u16)> = [(1, 6), (1, 7), (10, 5), (20, 5), (30, 5)]
  addresses = cells.map(cell => address_of(machine, cell.0, cell.1))
  expect report_corrected(edit machine, addresses).diagnosis == :line(column(5))
  expect report_error(edit machine, address_of(machine, 1, 300), :corrected).diagnosis
    == :line(row(1))
}

test "a late report joins errors that are a window before it and a window after" {
  var machine = new_machine(large, budget: 0)
  last_at = each(24h, 24h + 1s)
  errors: List<(u32, Duration)> = [(10, 0s), (20, 48h), (30, last_at)]
  for (n, at) in errors {
    machine.dram.now = at
    diagnosis = flip_corrected_at(edit machine, row: n, column: 5).diagnosis
    expect diagnosis == if at == 24h { :line(column(5)) } else { :isolated }
  }
}

// Moving pages, within the budget

test "one corrected error changes nothing, and a second in that word moves one page" {
  var machine = new_machine(small, budget: 8, pages: 8, fill: :numbered)
  outcome = report_corrected(edit machine, [256, 263])
  expect outcome.diagnosis == :cell and outcome.moved == [Move { page: 4, from: 4, to: 8 }]
  for _ in 0..100 {
    expect report_error(edit machine, 256, :corrected).diagnosis == :cell
  }

  expect machine.layer.retired_count() == 1 and machine.read(1, 4) == 104
}

test "a failing row's pages move, and not into its free frames" {
  var machine = new_machine(small, budget: 4, pages: 6, fill: :numbered)
  outcome = report_corrected(edit machine, [256, 264, 320])
  expect outcome.diagnosis == :line(row(1))
  expect outcome.retired == [Frame(5), 4, 6, 7] and outcome.at_risk.is_empty()
  expect pages_of(outcome.moved) == [Page(5), 4]
  expect outcome.moved.all(move => move.to >= 8)
  expect machine.read(1, 4) == 104 and machine.read(1, 5) == 105
  expect report_error(edit machine, 384, :corrected).diagnosis == :known_line
}

test "a failing column's pages move even though the memory is full" {
  var machine = new_machine(small, budget: 10, pages: 22, fill: :numbered)
  expect machine.map(1, 22) fails :out_of_memory
  outcome = report_corrected(edit machine, [64, 320, 576])
  expect outcome.diagnosis == :line(column(4))
  expect outcome.retired.sorted() == [Frame(1), 5, 9, 13, 17, 21, 25, 29]
  for n in 0..22 { expect machine.read(1, Page(u32(n))) == u64(100 + n) }
}

test "a short budget goes to the reported frame, and then to pages with no clean copy" {
  var machine = new_machine(small, budget: 2, pages: 7, fill: :numbered)
  machine.save(1, 4)
  machine.save(1, 5)
  outcome = report_corrected(edit machine, [256, 264, 320])
  expect outcome.retired == [Frame(5), 6] and outcome.at_risk == [Page(4)]

  // The row's free frame is the last to be used.
  for n in 7..30 { machine.map(1, Page(u32(n))) }
  expect machine.layer.frame_of(29) == Frame(7)

  // A moved page still has its clean copy, and a spent budget doesn't stop it from being reloaded.
  machine.layer.unmap(1, 0)
  machine.dram.flip(64 * Int(outcome.moved[0].to), :uncorrectable)
  expect machine.read(1, 5) == 105 and machine.layer.retired_count() == 3
}

test "a short budget goes to a clean page before a free frame" {
  var machine = new_machine(small, budget: 2, pages: 7, fill: :numbered)
  machine.layer.unmap(1, 4)
  for page in [Page(5), 6] { machine.save(1, page) }
  outcome = report_corrected(edit machine, [256, 264, 320])
  expect outcome.retired == [Frame(5), 6] and outcome.at_risk.is_empty()
}

test "a short budget goes to a page before a free frame, even the one that was reported" {
  var machine = new_machine(small, budget: 1, pages: 5, fill: :numbered)
  if each(false, true) { machine.save(1, 4) }
  outcome = report_corrected(edit machine, [320, 328, 336])
  expect outcome.moved == [Move { page: 4, from: 4, to: 8 }] and outcome.at_risk.is_empty()
}

test "the reported frame is the first of the free ones to go" {
  var machine = new_machine(small, budget: 2, pages: 5, fill: :numbered)
  expect report_corrected(edit machine, [384, 392, 400]).retired == [Frame(4), 6]
}

// Unreadable frames

test "a free frame is retired by an uncorrectable error, and only once" {
  var machine = new_machine(small, budget: 0)
  expect report_error(edit machine, 0, :uncorrectable).retired == [Frame(0)]
  expect report_error(edit machine, 0, :uncorrectable).retired.is_empty()
  for n in 0..31 { machine.map(1, Page(u32(n))) }
  expect machine.map(1, 31) fails :out_of_memory
  expect machine.layer.retired_count() == 1 and machine.layer.frame_of(0) != Frame(0)
}

test "a damaged page is reloaded from its clean copy, and nobody notices" {
  var machine = new_machine(small, budget: each(0, 4))
  machine.map(1, 0)
  is_saved = each(false, true)
  if is_saved {
    machine.write(1, 0, 8, 42)
    machine.save(1, 0)
  }

  machine.dram.flip(8, :uncorrectable)
  expect machine.read(1, 0, 8) == if is_saved { 42 } else { 0 }
  [outcome] = machine.take_outcomes() else panic("one report")
  expect outcome.reloaded == [Move { page: 0, from: 0, to: 1 }] and outcome.retired == [Frame(0)]
  expect outcome.harmed().is_empty() and machine.layer.is_retired(0)
}

test "a page that came from the store is reloaded from it, time after time" {
  var machine = new_machine(small, budget: 4)
  machine.map(1, 0)
  machine.write(1, 0, 8, 42)
  machine.save(1, 0)
  machine.layer.end_task(1)
  machine.map(2, 0, :stored)
  for _ in 0..3 {
    outcome = report_unreadable(edit machine, 0)
    expect pages_of(outcome.reloaded) == [Page(0)] and machine.read(2, 0, 8) == 42
  }
}

test "a damaged page that was written since its save faults for every owner, and only them" {
  var machine = new_machine(small, budget: 4)
  machine.map(3, 0)
  machine.map(3, 1)
  machine.layer.share(3, 0, 2)
  machine.layer.share(3, 1, 9)
  machine.write(3, 1, 0, 7)
  machine.save(3, 0)
  machine.write(2, 0, 0, 42)

  outcome = report_error(edit machine, 56, :uncorrectable)
  expect outcome.lost.map(loss => loss.page) == [Page(0)] and outcome.harmed() == [Task(2), 3]
  task: Task = each(2, 3)
  expect machine.read(task, 0) fails :lost
  expect machine.write(task, 0, 0, 1) fails :lost
  expect machine.save(task, 0) fails :lost
  expect machine.layer.share(task, 0, 9) fails :lost
  expect machine.read(3, 1) == 7 and machine.read(9, 1) == 7

  // The number can be used again once both have let go, but the frame can't.
  machine.layer.end_task(2)
  expect machine.read(3, 0) fails :lost
  machine.layer.unmap(3, 0)
  machine.map(3, 0)
  expect machine.read(3, 0) == 0 and machine.layer.frame_of(0) == Frame(2)
}

test "a clean page waits if there's no frame or no store, and isn't lost" {
  var machine = new_machine(small, budget: 0)
  for n in 0..32 { machine.map(1, Page(u32(n))) }
  machine.write(1, 0, 0, 42)
  machine.save(1, 0)

  outcome = report_error(edit machine, 0, :uncorrectable)
  expect outcome.waiting == [Page(0)] and outcome.harmed().is_empty()
  expect machine.read(1, 0) fails :out_of_memory
  machine.layer.unmap(1, 31)
  expect machine.map(2, 31) fails :out_of_memory
  machine.dram.is_store_down = true
  expect machine.read(1, 0) fails :load_failed
  machine.dram.is_store_down = false
  expect machine.read(1, 0) == 42
}

test "a page that waits for the store is reloaded, even if a task asks for memory meanwhile" {
  var machine = new_machine(small, budget: 8)
  for n in 0..24 { machine.map(1, Page(u32(n))) }
  machine.write(1, 0, 0, 42)
  machine.save(1, 0)

  machine.dram.is_store_down = true
  expect report_error(edit machine, 0, :uncorrectable).waiting == [Page(0)]
  expect machine.map(2, 24) fails :out_of_memory
  machine.dram.is_store_down = false
  expect machine.read(1, 0) == 42
}

test "damage that's found during a move is never copied" {
  var machine = new_machine(small, budget: 4, pages: 8, fill: :numbered)
  machine.save(1, 6)
  machine.dram.flip(6 * 64, :uncorrectable)
  machine.dram.flip(7 * 64 + 8, :uncorrectable)
  outcome = report_corrected(edit machine, [256, 264, 320])
  expect outcome.moved.size == 2 and pages_of(outcome.reloaded) == [Page(6)]
  expect outcome.lost == [Loss { page: 7, owners: [1] }]
  expect machine.read(1, 6) == 106
  expect machine.read(1, 7) fails :lost
}
