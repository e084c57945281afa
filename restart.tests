// Restarting a lost page.

import ./geometry { Frame }
import ./helpers {
  flip_and_scrub, frame_holding, large, new_machine, pages_of, report_corrected, report_unreadable,
  small,
}
import ./machine { Machine }
import ./memory { Page }
import ./retire { PageAtRisk, Source, Task }

// Task 1 owns page 0, which was saved with 42, written with 43 and then lost.
fn lost_since_save() -> Machine {
  var machine = new_machine(large, budget: 0, pages: 1)
  machine.save(1, 0)
  machine.write(1, 0, 0, 43)
  _ = report_unreadable(edit machine, 0)
  expect machine.read(1, 0) fails :lost
  machine
}

test "a restart from the store gives the last save, which is then the clean copy" {
  var machine = lost_since_save()
  machine.restart(1, 0, :stored)
  expect machine.read(1, 0) == 42
  expect machine.layer.available_frames() == 254 and machine.layer.retired_count() == 1

  outcome = report_unreadable(edit machine, 0)
  expect pages_of(outcome.reloaded) == [Page(0)] and outcome.harmed().is_empty()
  expect machine.read(1, 0) == 42
}

test "a restart from zeros gives an empty page, which can't be restarted again" {
  var machine = lost_since_save()
  machine.restart(1, 0, :zeros)
  expect machine.read(1, 0) == 0
  machine.write(1, 0, 0, 7)
  expect machine.restart(1, 0, each(Source.all)) fails :not_lost
  expect machine.read(1, 0) == 7
}

test "a restart only gets an earlier page's save if this page was mapped from the store" {
  var machine = new_machine(large, budget: 0, pages: 1)
  machine.save(1, 0)
  machine.layer.end_task(1)
  machine.map(2, 0)
  machine.write(2, 0, 0, 7)
  flip_and_scrub(edit machine, frame_holding(machine, 0))
  expect machine.restart(2, 0, :stored) fails :load_failed
  expect machine.read(2, 0) fails :lost
  expect machine.layer.available_frames() == 255

  machine.layer.unmap(2, 0)
  machine.map(2, 0, :stored)
  expect machine.read(2, 0) == 42
  machine.write(2, 0, 0, 7)
  flip_and_scrub(edit machine, frame_holding(machine, 0))
  machine.restart(2, 0, :stored)
  expect machine.read(2, 0) == 42
}

test "a page's save outlasts the owner that made it, a failed save and a restart from zeros" {
  var machine = new_machine(large, budget: 0, pages: 1)
  machine.layer.share(1, 0, 2)
  machine.save(2, 0)
  machine.layer.end_task(2)
  machine.write(1, 0, 0, 43)
  machine.dram.is_store_down = true
  expect machine.save(1, 0) fails :save_failed
  machine.dram.is_store_down = false

  flip_and_scrub(edit machine, frame_holding(machine, 0))
  machine.restart(1, 0, :zeros)
  machine.write(1, 0, 0, 44)
  flip_and_scrub(edit machine, frame_holding(machine, 0))
  machine.restart(1, 0, :stored)
  expect machine.read(1, 0) == 42
}

test "a page that's restarted in a faulty frame is at risk" {
  var machine = new_machine(large, budget: 0, pages: 256)
  _ = report_unreadable(edit machine, 9)
  _ = report_corrected(edit machine, [0, 8, 16])
  machine.layer.unmap(1, 1)
  machine.restart(1, 9, :zeros)
  expect machine.layer.pages_at_risk() == [
    PageAtRisk { page: 0, frame: 0, owners: [1], has_clean_copy: false },
    PageAtRisk { page: 9, frame: 1, owners: [1], has_clean_copy: true },
  ]
}

// Shared pages

// Tasks 1, 2 and 3 own page 0, which was saved with 42, written with 43 and then lost.
fn shared_and_lost() -> Machine {
  var machine = new_machine(small, budget: 0)
  machine.map(1, 0)
  for other in [Task(2), 3] { machine.layer.share(1, 0, other) }
  machine.write(1, 0, 0, 42)
  machine.save(1, 0)
  machine.write(2, 0, 0, 43)
  expect report_unreadable(edit machine, 0).harmed() == [Task(1), 2, 3]
  machine
}

test "a restarted page stays lost to its other owners, until they unmap it and it's shared again" {
  var machine = shared_and_lost()
  task: Task = each(1, 3)
  source = each(Source.all)
  machine.restart(task, 0, source)
  expect machine.read(task, 0) == if source is :stored { 42 } else { 0 }
  machine.write(task, 0, 0, 7)

  expect machine.layer.owns(2, 0)
  expect machine.layer.share(task, 0, 2) fails :lost
  expect machine.layer.share(2, 0, 9) fails :lost
  expect machine.restart(2, 0, source) fails :not_lost
  expect machine.read(2, 0) fails :lost
  expect machine.write(2, 0, 0, 1) fails :lost
  expect machine.save(2, 0) fails :lost

  machine.layer.unmap(2, 0)
  machine.layer.share(task, 0, 2)
  expect machine.read(2, 0) == 7
}

test "a restarted page is lost again once only owners that are cut off are left" {
  var machine = shared_and_lost()
  machine.restart(1, 0, :stored)
  machine.layer.share(1, 0, 9)
  machine.layer.unmap(1, 0)
  expect machine.read(9, 0) == 42
  if each(false, true) {
    machine.dram.is_store_down = true
    expect report_unreadable(edit machine, 0).waiting == [Page(0)]
    machine.dram.is_store_down = false
  }

  expect machine.read(2, 0) fails :lost
  available = machine.layer.available_frames()
  if each(false, true) { machine.layer.unmap(9, 0) } else { machine.layer.end_task(9) }
  expect machine.layer.frame_of(0) is none and machine.layer.available_frames() == available + 1
  expect machine.map(9, 0) fails :page_in_use

  machine.restart(2, 0, :stored)
  expect machine.read(2, 0) == 42
  expect machine.read(3, 0) fails :lost
}

test "any owner can restart a page that an error loses again" {
  var machine = shared_and_lost()
  machine.restart(1, 0, :zeros)
  machine.write(1, 0, 0, 7)
  expect report_unreadable(edit machine, 0).harmed() == [Task(1), 2, 3]
  machine.restart(2, 0, :stored)
  expect machine.read(2, 0) == 42
  expect machine.read(each(1, 3), 0) fails :lost
}

test "a page that's restarted from zeros is reloaded as zeros, and not from its old save" {
  var machine = shared_and_lost()
  machine.restart(1, 0, :zeros)
  expect report_unreadable(edit machine, 0).harmed().is_empty() and machine.read(1, 0) == 0
  expect machine.read(2, 0) fails :lost
}

// Refusals

test "a restart is refused for the first reason that applies" {
  var machine = shared_and_lost()
  for n in 1..32 { machine.map(1, Page(u32(n))) }
  machine.dram.is_store_down = true
  expect machine.restart(9, each(0, 1), :stored) fails :not_owner
  expect machine.restart(1, 1, :stored) fails :not_lost
  expect machine.restart(1, 0, :stored) fails :out_of_memory
  for page in [Page(5), 6] { machine.layer.unmap(1, page) }
  expect machine.restart(1, 0, :stored) fails :load_failed

  // The frame that was freed last is still the next to be handed out.
  machine.restart(2, 0, :zeros)
  expect machine.layer.frame_of(0) == Frame(6) and machine.layer.available_frames() == 1
}

test "only an owner can restart a page, and only from zeros if it was never saved" {
  var machine = new_machine(large, budget: 0, pages: 1)
  _ = report_unreadable(edit machine, 0)
  expect machine.restart(2, 0, :zeros) fails :not_owner
  for page in [Page(1), 256] { expect machine.restart(1, page, :zeros) fails :not_owner }
  expect machine.restart(1, 0, :stored) fails :load_failed
  machine.restart(1, 0, :zeros)
  expect machine.read(1, 0) == 0
}

test "a task keeps its lost page if the store is down, and can restart it later" {
  var machine = lost_since_save()
  machine.dram.is_store_down = true
  expect machine.restart(1, 0, :stored) fails :load_failed
  expect machine.read(1, 0) fails :lost
  expect machine.layer.available_frames() == 255
  expect machine.map(2, 0) fails :page_in_use

  machine.dram.is_store_down = false
  machine.restart(1, 0, :stored)
  expect machine.read(1, 0) == 42
}

test "a restart doesn't take a frame that's held back" {
  var machine = new_machine(large, budget: 2, pages: 254)
  _ = report_unreadable(edit machine, 0)
  machine.map(2, 254)
  expect machine.restart(1, 0, :zeros) fails :out_of_memory
  machine.layer.unmap(1, 9)
  machine.restart(1, 0, :zeros)
  expect machine.layer.available_frames() == 0 and machine.layer.budget_left() == 1
}

test "a page that waits can't be restarted, and a restart doesn't take its frame" {
  var machine = new_machine(large, budget: 0, pages: 256)
  machine.save(1, 5)
  expect report_unreadable(edit machine, 0).harmed() == [Task(1)]
  expect report_unreadable(edit machine, 5).waiting == [Page(5)]
  expect machine.restart(1, 5, each(Source.all)) fails :not_lost
  machine.layer.unmap(1, 9)
  expect machine.restart(1, 0, :zeros) fails :out_of_memory
  expect machine.read(1, 5) == 42
}
