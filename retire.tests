import ./geometry { Shape }
import ./helpers {
  address_of, column, flip_and_queue, flip_and_scrub, frame_holding, large, new_machine, pages_of,
  patrol, report_corrected, report_error, report_unreadable, retired_frames, row, small,
}
import ./machine { Machine }

test "a setting that's out of range is refused" {
  expect Layer(Geometry(small), each(-1, 33)) fails :budget
  expect Layer(Geometry(small), 0, page_count: each(-1, (1 << 32) + 1)) fails :page_count
}

test "only a page's owners can use it" {
  var machine = new_machine(small, budget: 0)
  machine.map(1, 5)
  machine.write(1, 5, 8, 42)
  page: Page = each(5, 6, 99)
  expect machine.read(2, page) fails :not_owner
  expect machine.save(2, page) fails :not_owner
  expect machine.layer.share(2, page, 2) fails :not_owner
  expect machine.layer.unmap(2, page) fails :not_owner
  expect machine.map(2, 5) fails :page_in_use
  expect machine.map(2, 32) fails :no_such_page

  machine.layer.share(1, 5, 2)
  expect machine.read(2, 5, 8) == 42
}

test "a frame is freed by its last owner, and cleared for the next" {
  var machine = new_machine(small, budget: 31)
  machine.map(1, 0)
  machine.write(1, 0, 0, 42)
  for other in [Task(2), 2, 3] { machine.layer.share(1, 0, other) }
  machine.layer.unmap(1, 0)
  machine.layer.end_task(2)
  expect machine.map(4, 1) fails :out_of_memory
  expect machine.read(3, 0) == 42 and not machine.layer.owns(1, 0) and not machine.layer.owns(2, 0)

  machine.layer.unmap(3, 0)
  machine.map(4, 1)
  expect machine.layer.frame_of(1) == Frame(0) and machine.layer.frame_of(0) is none
  expect machine.read(4, 1) == 0
}

test "a saved page can be mapped again from the store" {
  var machine = new_machine(small, budget: 0)
  expect machine.map(1, 0, :stored) fails :load_failed
  expect machine.layer.available_frames() == 32 and not machine.layer.owns(1, 0)

  machine.map(1, 0)
  machine.write(1, 0, 0, 42)
  machine.save(1, 0)
  machine.layer.unmap(1, 0)
  machine.map(2, 0, :stored)
  expect machine.read(2, 0) == 42
}

test "a report from outside the memory is refused" {
  var machine = new_machine(small, budget: 4)
  address = each(-1, 2048, Int.max_value())
  expect report_error(edit machine, address, :uncorrectable) fails OutsideMemory { .. }
  expect machine.layer.retired_count() == 0
}

test "a damaged page is reloaded from its clean copy, and nobody notices" {
  var machine = new_machine(small, budget: each(0, 4))
  machine.map(1, 0)
  is_saved = each(false, true)
  if is_saved {
    machine.write(1, 0, 8, 42)
    machine.save(1, 0)
  }

  machine.dram.flip(8, :uncorrectable)
  expect machine.read(1, 0, 8) == if is_saved { 42 } else { 0 }
  [outcome] = machine.take_outcomes() else panic("one report")
  expect outcome.reloaded == [Move { page: 0, from: 0, to: 1 }] and outcome.retired == [Frame(0)]
  expect outcome.harmed().is_empty() and machine.layer.is_retired(0)
}

test "a page that came from the store is reloaded from it, time after time" {
  var machine = new_machine(small, budget: 4)
  machine.map(1, 0)
  machine.write(1, 0, 8, 42)
  machine.save(1, 0)
  machine.layer.end_task(1)
  machine.map(2, 0, :stored)
  for _ in 0..3 {
    outcome = report_unreadable(edit machine, 0)
    expect pages_of(outcome.reloaded) == [Page(0)] and machine.read(2, 0, 8) == 42
  }
}

test "a damaged page that was written since its save faults for every owner, and only them" {
  var machine = new_machine(small, budget: 4)
  machine.map(3, 0)
  machine.map(3, 1)
  machine.layer.share(3, 0, 2)
  machine.layer.share(3, 1, 9)
  machine.write(3, 1, 0, 7)
  machine.save(3, 0)
  machine.write(2, 0, 0, 42)

  outcome = report_error(edit machine, 56, :uncorrectable)
  expect outcome.lost.map(loss => loss.page) == [Page(0)] and outcome.harmed() == [Task(2), 3]
  task: Task = each(2, 3)
  expect machine.read(task, 0) fails :lost
  expect machine.write(task, 0, 0, 1) fails :lost
  expect machine.save(task, 0) fails :lost
  expect machine.layer.share(task, 0, 9) fails :lost
  expect machine.read(3, 1) == 7 and machine.read(9, 1) == 7

  // The number can be used again once both have let go, but the frame can't.
  machine.layer.end_task(2)
  expect machine.read(3, 0) fails :lost
  machine.layer.unmap(3, 0)
  machine.map(3, 0)
  expect machine.read(3, 0) == 0 and machine.layer.frame_of(0) == Frame(2)
}

test "a clean page waits if there's no frame or no store, and isn't lost" {
  var machine = new_machine(small, budget: 0)
  for n in 0..32 { machine.map(1, Page(u32(n))) }
  machine.write(1, 0, 0, 42)
  machine.save(1, 0)

  outcome = report_error(edit machine, 0, :uncorrectable)
  expect outcome.waiting == [Page(0)] and outcome.harmed().is_empty()
  expect machine.read(1, 0) fails :out_of_memory
  machine.layer.unmap(1, 31)
  expect machine.map(2, 31) fails :out_of_memory
  machine.dram.is_store_down = true
  expect machine.read(1, 0) fails :load_failed
  machine.dram.is_store_down = false
  expect machine.read(1, 0) == 42
}

test "a page that waits for the store is reloaded, even if a task asks for memory meanwhile" {
  var machine = new_machine(small, budget: 8)
  for n in 0..24 { machine.map(1, Page(u32(n))) }
  machine.write(1, 0, 0, 42)
  machine.save(1, 0)

  machine.dram.is_store_down = true
  expect report_error(edit machine, 0, :uncorrectable).waiting == [Page(0)]
  expect machine.map(2, 24) fails :out_of_memory
  machine.dram.is_store_down = false
  expect machine.read(1, 0) == 42
}

test "a save that fails gives no clean copy" {
  var machine = new_machine(small, budget: 0)
  machine.map(1, 0)
  machine.write(1, 0, 0, 42)
  if each(true, false) {
    machine.dram.is_store_down = true
    expect machine.save(1, 0) fails :save_failed
  } else {
    machine.dram.flip(8, :uncorrectable)
    expect machine.save(1, 0) fails :lost
  }

  machine.dram.flip(0, :uncorrectable)
  expect machine.read(1, 0) fails :lost
}

test "a save that finds a clean page damaged saves the reloaded page" {
  var machine = new_machine(small, budget: 0)
  machine.map(1, 0)
  machine.dram.flip(8, :uncorrectable)
  machine.save(1, 0)
  expect machine.take_outcomes().map(outcome => outcome.reloaded.size) == [1]
  machine.layer.unmap(1, 0)
  machine.map(1, 0, :stored)
  expect machine.read(1, 0, 8) == 0
}

test "a free frame is retired by an uncorrectable error, and only once" {
  var machine = new_machine(small, budget: 0)
  expect report_error(edit machine, 0, :uncorrectable).retired == [Frame(0)]
  expect report_error(edit machine, 0, :uncorrectable).retired.is_empty()
  for n in 0..31 { machine.map(1, Page(u32(n))) }
  expect machine.map(1, 31) fails :out_of_memory
  expect machine.layer.retired_count() == 1 and machine.layer.frame_of(0) != Frame(0)
}

test "one corrected error changes nothing, and a second in that word moves one page" {
  var machine = new_machine(small, budget: 8, pages: 8, fill: :numbered)
  outcome = report_corrected(edit machine, [256, 263])
  expect outcome.diagnosis == :cell and outcome.moved == [Move { page: 4, from: 4, to: 8 }]
  for _ in 0..100 {
    expect report_error(edit machine, 256, :corrected).diagnosis == :cell
  }

  expect machine.layer.retired_count() == 1 and machine.read(1, 4) == 104
}

test "a failing row's pages move, and not into its free frames" {
  var machine = new_machine(small, budget: 4, pages: 6, fill: :numbered)
  outcome = report_corrected(edit machine, [256, 264, 320])
  expect outcome.diagnosis == :line(row(1))
  expect outcome.retired == [Frame(5), 4, 6, 7] and outcome.at_risk.is_empty()
  expect pages_of(outcome.moved) == [Page(5), 4]
  expect outcome.moved.all(move => move.to >= 8)
  expect machine.read(1, 4) == 104 and machine.read(1, 5) == 105
  expect report_error(edit machine, 384, :corrected).diagnosis == :known_line
}

test "a failing column's pages move even though the memory is full" {
  var machine = new_machine(small, budget: 10, pages: 22, fill: :numbered)
  expect machine.map(1, 22) fails :out_of_memory
  outcome = report_corrected(edit machine, [64, 320, 576])
  expect outcome.diagnosis == :line(column(4))
  expect outcome.retired.sorted() == [Frame(1), 5, 9, 13, 17, 21, 25, 29]
  for n in 0..22 { expect machine.read(1, Page(u32(n))) == u64(100 + n) }
}

test "a short budget goes to the reported frame, and then to pages with no clean copy" {
  var machine = new_machine(small, budget: 2, pages: 7, fill: :numbered)
  machine.save(1, 4)
  machine.save(1, 5)
  outcome = report_corrected(edit machine, [256, 264, 320])
  expect outcome.retired == [Frame(5), 6] and outcome.at_risk == [Page(4)]

  // The row's free frame is the last to be used.
  for n in 7..30 { machine.map(1, Page(u32(n))) }
  expect machine.layer.frame_of(29) == Frame(7)

  // A moved page still has its clean copy, and a spent budget doesn't stop it from being reloaded.
  machine.layer.unmap(1, 0)
  machine.dram.flip(64 * Int(outcome.moved[0].to), :uncorrectable)
  expect machine.read(1, 5) == 105 and machine.layer.retired_count() == 3
}

test "a short budget goes to a clean page before a free frame" {
  var machine = new_machine(small, budget: 2, pages: 7, fill: :numbered)
  machine.layer.unmap(1, 4)
  for page in [Page(5), 6] { machine.save(1, page) }
  outcome = report_corrected(edit machine, [256, 264, 320])
  expect outcome.retired == [Frame(5), 6] and outcome.at_risk.is_empty()
}

test "a short budget goes to a page before a free frame, even the one that was reported" {
  var machine = new_machine(small, budget: 1, pages: 5, fill: :numbered)
  if each(false, true) { machine.save(1, 4) }
  outcome = report_corrected(edit machine, [320, 328, 336])
  expect outcome.moved == [Move { page: 4, from: 4, to: 8 }] and outcome.at_risk.is_empty()
}

test "the reported frame is the first of the free ones to go" {
  var machine = new_machine(small, budget: 2, pages: 5, fill: :numbered)
  expect report_corrected(edit machine, [384, 392, 400]).retired == [Frame(4), 6]
}

test "a report that's still in the memory's queue only harms those who had the page" {
  var machine = new_machine(small, budget: 4, pages: 1, fill: :numbered)
  flip_and_queue(edit machine, 0, offset: 8)
  machine.layer.end_task(1)
  machine.map(2, 9)
  machine.write(2, 9, 0, 42)
  expect machine.read(2, 9) == 42 and machine.take_outcomes().all(one => one.lost.is_empty())
}

test "a page whose report is still in the queue is reloaded before it's written" {
  var machine = new_machine(small, budget: 4, pages: 1, fill: :numbered)
  machine.save(1, 0)
  flip_and_queue(edit machine, 0, offset: 8)
  machine.write(1, 0, 16, 42)
  expect machine.read(1, 0, 16) == 42 and machine.read(1, 0) == 100
}

test "damage that's found during a move is never copied" {
  var machine = new_machine(small, budget: 4, pages: 8, fill: :numbered)
  machine.save(1, 6)
  machine.dram.flip(6 * 64, :uncorrectable)
  machine.dram.flip(7 * 64 + 8, :uncorrectable)
  outcome = report_corrected(edit machine, [256, 264, 320])
  expect outcome.moved.size == 2 and pages_of(outcome.reloaded) == [Page(6)]
  expect outcome.lost == [Loss { page: 7, owners: [1] }]
  expect machine.read(1, 6) == 106
  expect machine.read(1, 7) fails :lost
}

test "uncorrectable errors are evidence too, so the rest of a dying row is saved" {
  var machine = new_machine(small, budget: 4, pages: 8, fill: :numbered)
  for address in [256, 264] { _ = report_error(edit machine, address, :uncorrectable) }
  outcome = report_error(edit machine, 272, :uncorrectable)
  expect pages_of(outcome.moved) == [Page(5), 6, 7] and outcome.lost.is_empty()
}

test "a condemned line's reports don't push other evidence out" {
  var machine = new_machine(Shape { ..small, rows: 256 }, budget: 0)
  _ = report_error(edit machine, 0, :corrected)
  for row in 0..256 { _ = report_error(edit machine, row * 256 + 64, :corrected) }
  expect report_error(edit machine, 0, :corrected).diagnosis == :cell
}

test "a raise holds more frames back, and the next report can spend it" {
  var machine = new_machine(small, budget: 0, pages: 8, fill: :numbered)
  expect report_corrected(edit machine, [0, 8, 16]).at_risk.size == 4
  machine.layer.raise_budget(3)
  expect machine.layer.budget_left() == 3 and machine.layer.available_frames() == 21
  expect machine.layer.retired_count() == 0 and machine.layer.frame_of(0) == Frame(0)
  expect report_corrected(edit machine, [256, 264, 272]).retired == [Frame(4), 5, 6]
}

test "a raise is refused for a bad number or for want of frames, and changes nothing" {
  var machine = new_machine(small, budget: 2, pages: 8, fill: :numbered)
  extra = each(Int.min_value(), -1, 31, Int.max_value())
  expect machine.layer.raise_budget(extra) fails :out_of_range
  expect machine.layer.raise_budget(each(23, 30)) fails :too_few_frames
  expect machine.layer.budget_left() == 2 and machine.layer.available_frames() == 22

  machine.layer.raise_budget(22)
  machine.layer.raise_budget(0)
  expect machine.layer.budget_left() == 24 and machine.layer.available_frames() == 0
}

test "a raise first covers frames retired past the budget, and leaves waiting pages theirs" {
  var machine = new_machine(small, budget: 0, pages: 32, fill: :numbered)
  machine.save(1, 0)
  expect report_error(edit machine, 0, :uncorrectable).waiting == [Page(0)]
  machine.layer.unmap(1, 31)
  expect machine.layer.raise_budget(2) fails :too_few_frames
  machine.layer.raise_budget(1)
  expect machine.layer.budget_left() == 0 and machine.read(1, 0) == 100
}

// Tasks 1, 2 and 3 own page 0, which was saved with 42, written with 43 and then lost.
fn shared_and_lost() -> Machine {
  var machine = new_machine(small, budget: 0)
  machine.map(1, 0)
  for other in [Task(2), 3] { machine.layer.share(1, 0, other) }
  machine.write(1, 0, 0, 42)
  machine.save(1, 0)
  machine.write(2, 0, 0, 43)
  expect report_unreadable(edit machine, 0).harmed() == [Task(1), 2, 3]
  machine
}

test "a restarted page stays lost to its other owners, until they unmap it and it's shared again" {
  var machine = shared_and_lost()
  task: Task = each(1, 3)
  source = each(Source.all)
  machine.restart(task, 0, source)
  expect machine.read(task, 0) == if source is :stored { 42 } else { 0 }
  machine.write(task, 0, 0, 7)

  expect machine.layer.owns(2, 0)
  expect machine.layer.share(task, 0, 2) fails :lost
  expect machine.layer.share(2, 0, 9) fails :lost
  expect machine.restart(2, 0, source) fails :not_lost
  expect machine.read(2, 0) fails :lost
  expect machine.write(2, 0, 0, 1) fails :lost
  expect machine.save(2, 0) fails :lost

  machine.layer.unmap(2, 0)
  machine.layer.share(task, 0, 2)
  expect machine.read(2, 0) == 7
}

test "a restarted page is lost again once only owners that are cut off are left" {
  var machine = shared_and_lost()
  machine.restart(1, 0, :stored)
  machine.layer.share(1, 0, 9)
  machine.layer.unmap(1, 0)
  expect machine.read(9, 0) == 42
  if each(false, true) {
    machine.dram.is_store_down = true
    expect report_unreadable(edit machine, 0).waiting == [Page(0)]
    machine.dram.is_store_down = false
  }

  expect machine.read(2, 0) fails :lost
  available = machine.layer.available_frames()
  if each(false, true) { machine.layer.unmap(9, 0) } else { machine.layer.end_task(9) }
  expect machine.layer.frame_of(0) is none and machine.layer.available_frames() == available + 1
  expect machine.map(9, 0) fails :page_in_use

  machine.restart(2, 0, :stored)
  expect machine.read(2, 0) == 42
  expect machine.read(3, 0) fails :lost
}

test "any owner can restart a page that an error loses again" {
  var machine = shared_and_lost()
  machine.restart(1, 0, :zeros)
  machine.write(1, 0, 0, 7)
  expect report_unreadable(edit machine, 0).harmed() == [Task(1), 2, 3]
  machine.restart(2, 0, :stored)
  expect machine.read(2, 0) == 42
  expect machine.read(each(1, 3), 0) fails :lost
}

test "a page that's restarted from zeros is reloaded as zeros, and not from its old save" {
  var machine = shared_and_lost()
  machine.restart(1, 0, :zeros)
  expect report_unreadable(edit machine, 0).harmed().is_empty() and machine.read(1, 0) == 0
  expect machine.read(2, 0) fails :lost
}

test "a restart is refused for the first reason that applies" {
  var machine = shared_and_lost()
  for n in 1..32 { machine.map(1, Page(u32(n))) }
  machine.dram.is_store_down = true
  expect machine.restart(9, each(0, 1), :stored) fails :not_owner
  expect machine.restart(1, 1, :stored) fails :not_lost
  expect machine.restart(1, 0, :stored) fails :out_of_memory
  for page in [Page(5), 6] { machine.layer.unmap(1, page) }
  expect machine.restart(1, 0, :stored) fails :load_failed

  // The frame that was freed last is still the next to be handed out.
  machine.restart(2, 0, :zeros)
  expect machine.layer.frame_of(0) == Frame(6) and machine.layer.available_frames() == 1
}

fn written_since_save() -> Machine {
  var machine = new_machine(large, budget: 0, pages: 1)
  machine.save(1, 0)
  machine.write(1, 0, 0, 43)
  machine
}

fn lost_since_save() -> Machine {
  var machine = written_since_save()
  _ = report_unreadable(edit machine, 0)
  expect machine.read(1, 0) fails :lost
  machine
}

test "a restart from the store gives the last save, which is then the clean copy" {
  var machine = lost_since_save()
  machine.restart(1, 0, :stored)
  expect machine.read(1, 0) == 42
  expect machine.layer.available_frames() == 254 and machine.layer.retired_count() == 1

  outcome = report_unreadable(edit machine, 0)
  expect pages_of(outcome.reloaded) == [Page(0)] and outcome.harmed().is_empty()
  expect machine.read(1, 0) == 42
}

test "a restart from zeros gives an empty page, which can't be restarted again" {
  var machine = lost_since_save()
  machine.restart(1, 0, :zeros)
  expect machine.read(1, 0) == 0
  machine.write(1, 0, 0, 7)
  expect machine.restart(1, 0, each(Source.all)) fails :not_lost
  expect machine.read(1, 0) == 7
}

test "a task keeps its lost page if the store is down, and can restart it later" {
  var machine = lost_since_save()
  machine.dram.is_store_down = true
  expect machine.restart(1, 0, :stored) fails :load_failed
  expect machine.read(1, 0) fails :lost
  expect machine.layer.available_frames() == 255
  expect machine.map(2, 0) fails :page_in_use

  machine.dram.is_store_down = false
  machine.restart(1, 0, :stored)
  expect machine.read(1, 0) == 42
}

test "only an owner can restart a page, and only from zeros if it was never saved" {
  var machine = new_machine(large, budget: 0, pages: 1)
  _ = report_unreadable(edit machine, 0)
  expect machine.restart(2, 0, :zeros) fails :not_owner
  for page in [Page(1), 256] { expect machine.restart(1, page, :zeros) fails :not_owner }
  expect machine.restart(1, 0, :stored) fails :load_failed
  machine.restart(1, 0, :zeros)
  expect machine.read(1, 0) == 0
}

test "a restart doesn't take a frame that's held back" {
  var machine = new_machine(large, budget: 2, pages: 254)
  _ = report_unreadable(edit machine, 0)
  machine.map(2, 254)
  expect machine.restart(1, 0, :zeros) fails :out_of_memory
  machine.layer.unmap(1, 9)
  machine.restart(1, 0, :zeros)
  expect machine.layer.available_frames() == 0 and machine.layer.budget_left() == 1
}

test "a page that waits can't be restarted, and a restart doesn't take its frame" {
  var machine = new_machine(large, budget: 0, pages: 256)
  machine.save(1, 5)
  expect report_unreadable(edit machine, 0).harmed() == [Task(1)]
  expect report_unreadable(edit machine, 5).waiting == [Page(5)]
  expect machine.restart(1, 5, each(Source.all)) fails :not_lost
  machine.layer.unmap(1, 9)
  expect machine.restart(1, 0, :zeros) fails :out_of_memory
  expect machine.read(1, 5) == 42
}

test "a page that's restarted in a faulty frame is at risk" {
  var machine = new_machine(large, budget: 0, pages: 256)
  _ = report_unreadable(edit machine, 9)
  _ = report_corrected(edit machine, [0, 8, 16])
  machine.layer.unmap(1, 1)
  machine.restart(1, 9, :zeros)
  expect machine.layer.pages_at_risk() == [
    PageAtRisk { page: 0, frame: 0, owners: [1], has_clean_copy: false },
    PageAtRisk { page: 9, frame: 1, owners: [1], has_clean_copy: true },
  ]
}

test "a machine hands over queued reports before a restart" {
  var machine = written_since_save()
  machine.dram.flip(0, :uncorrectable)
  expect machine.dram.read(0) is none
  machine.restart(1, 0, :stored)
  expect machine.read(1, 0) == 42
}

test "a restart only gets an earlier page's save if this page was mapped from the store" {
  var machine = new_machine(large, budget: 0, pages: 1)
  machine.save(1, 0)
  machine.layer.end_task(1)
  machine.map(2, 0)
  machine.write(2, 0, 0, 7)
  flip_and_scrub(edit machine, frame_holding(machine, 0))
  expect machine.restart(2, 0, :stored) fails :load_failed
  expect machine.read(2, 0) fails :lost
  expect machine.layer.available_frames() == 255

  machine.layer.unmap(2, 0)
  machine.map(2, 0, :stored)
  expect machine.read(2, 0) == 42
  machine.write(2, 0, 0, 7)
  flip_and_scrub(edit machine, frame_holding(machine, 0))
  machine.restart(2, 0, :stored)
  expect machine.read(2, 0) == 42
}

test "a page's save outlasts the owner that made it, a failed save and a restart from zeros" {
  var machine = new_machine(large, budget: 0, pages: 1)
  machine.layer.share(1, 0, 2)
  machine.save(2, 0)
  machine.layer.end_task(2)
  machine.write(1, 0, 0, 43)
  machine.dram.is_store_down = true
  expect machine.save(1, 0) fails :save_failed
  machine.dram.is_store_down = false

  flip_and_scrub(edit machine, frame_holding(machine, 0))
  machine.restart(1, 0, :zeros)
  machine.write(1, 0, 0, 44)
  flip_and_scrub(edit machine, frame_holding(machine, 0))
  machine.restart(1, 0, :stored)
  expect machine.read(1, 0) == 42
}

fn condemned(outcomes: [Outcome]) -> List<Line> {
  outcomes.filter_map(outcome => if outcome.diagnosis is :line(line) { line } else { none })
}

test "three failing rows don't condemn a column" {
  var machine = new_machine(large, budget: 16, pages: 200)
  for line in [row(10), row(50), row(90)] {
    machine.dram.now += 1h
    machine.dram.damage(:line(line), :corrected)
    expect condemned(patrol(edit machine)) == [line]
  }

  expect retired_frames(machine) == [Frame(20), 21, 100, 101, 180, 181]
  expect machine.layer.budget_left() == 10 and machine.layer.pages_at_risk().is_empty()
  machine.dram.damage(:line(row(90)), :uncorrectable)
  expect machine.read(1, 181) == 42
}

test "two failing columns don't help to condemn a row" {
  var machine = new_machine(Shape { ..large, columns: 1024 }, budget: 300)
  for line in [column(5), column(300)] { machine.dram.damage(:line(line), :corrected) }
  expect condemned(patrol(edit machine)) == [column(5), column(300)]
  expect machine.layer.retired_count() == 256

  for n in [u16(900), 901, 902] {
    machine.dram.flip(address_of(machine, 1, n), :corrected)
    [outcome] = patrol(edit machine) else panic("one report")
    if n < 902 {
      expect outcome.diagnosis == :isolated and outcome.retired.is_empty()
    } else {
      expect outcome.diagnosis == :line(row(1)) and outcome.retired.sorted() == [Frame(6), 7]
    }
  }
}

test "the error that condemns a row doesn't count toward its column, but the others there do" {
  var machine = new_machine(large, budget: 16)
  cells: List<(u32, u16)> = [(10, 5), (20, 5), (30, 6), (30, 7), (30, 5)]
  addresses = cells.map(cell => address_of(machine, cell.0, cell.1))
  expect report_corrected(edit machine, addresses).diagnosis == :line(row(30))

  repeat = report_error(edit machine, address_of(machine, 10, 5), :corrected)
  expect repeat.diagnosis == :cell and repeat.retired == [Frame(20)]
  expect report_error(edit machine, address_of(machine, 40, 5), :corrected).diagnosis
    == :line(column(5))
}

test "an earlier error still counts if it only shares a frame with a condemned line" {
  var machine = new_machine(large, budget: 0)
  cells: List<(u32, u16)> = [(1, 6), (1, 7), (10, 5), (20, 5), (30, 5)]
  addresses = cells.map(cell => address_of(machine, cell.0, cell.1))
  expect report_corrected(edit machine, addresses).diagnosis == :line(column(5))
  expect report_error(edit machine, address_of(machine, 1, 300), :corrected).diagnosis
    == :line(row(1))
}

// Page 0 has a bad cell, whose two reports are still queued. Frame 1 is free, and is the next to be
// handed out, but its first word is unreadable.
fn with_unreadable_spare(is_for_good: Bool) -> Machine {
  var machine = new_machine(large, budget: 4, pages: 1)
  machine.dram.damage(:cell(Cell { bank: 0, row: 0, column: 3 }), :corrected)
  if is_for_good {
    machine.dram.damage(:cell(Cell { bank: 0, row: 0, column: 256 }), :uncorrectable)
  } else {
    machine.dram.flip(4096, :uncorrectable)
  }

  for _ in 0..2 { _ = machine.dram.read(24) }
  machine
}

fn expect_no_harm(edit machine: Machine) {
  expect machine.read(1, 0) == 42 and retired_frames(machine) == [Frame(0), 1]
  outcomes = machine.take_outcomes()
  expect outcomes.all(outcome => outcome.harmed().is_empty())

  // The last report comes from copying the page.
  expect outcomes.map(outcome => outcome.cell.column) == [u16(3), 3, 256, 3]
}

test "a page isn't lost to a queued report about a frame that was free" {
  var machine = with_unreadable_spare(is_for_good: each(false, true))
  expect machine.dram.read(4096) is none
  expect_no_harm(edit machine)
}

test "a page isn't lost to a scrub of a free frame while its own reports are queued" {
  var machine = with_unreadable_spare(is_for_good: each(false, true))
  machine.scrub(1)
  expect_no_harm(edit machine)
}
