// Mapping, sharing, saving and unmapping. Restarts are in restart.tests.

import ./helpers { new_machine, small }

test "only a page's owners can use it" {
  var machine = new_machine(small, budget: 0)
  machine.map(1, 5)
  machine.write(1, 5, 8, 42)
  page: Page = each(5, 6, 99)
  expect machine.read(2, page) fails :not_owner
  expect machine.save(2, page) fails :not_owner
  expect machine.layer.share(2, page, 2) fails :not_owner
  expect machine.layer.unmap(2, page) fails :not_owner
  expect machine.map(2, 5) fails :page_in_use
  expect machine.map(2, 32) fails :no_such_page

  machine.layer.share(1, 5, 2)
  expect machine.read(2, 5, 8) == 42
}

test "a frame is freed by its last owner, and cleared for the next" {
  var machine = new_machine(small, budget: 31)
  machine.map(1, 0)
  machine.write(1, 0, 0, 42)
  for other in [Task(2), 2, 3] { machine.layer.share(1, 0, other) }
  machine.layer.unmap(1, 0)
  machine.layer.end_task(2)
  expect machine.map(4, 1) fails :out_of_memory
  expect machine.read(3, 0) == 42 and not machine.layer.owns(1, 0) and not machine.layer.owns(2, 0)

  machine.layer.unmap(3, 0)
  machine.map(4, 1)
  expect machine.layer.frame_of(1) == Frame(0) and machine.layer.frame_of(0) is none
  expect machine.read(4, 1) == 0
}

test "a saved page can be mapped again from the store" {
  var machine = new_machine(small, budget: 0)
  expect machine.map(1, 0, :stored) fails :load_failed
  expect machine.layer.available_frames() == 32 and not machine.layer.owns(1, 0)

  machine.map(1, 0)
  machine.write(1, 0, 0, 42)
  machine.save(1, 0)
  machine.layer.unmap(1, 0)
  machine.map(2, 0, :stored)
  expect machine.read(2, 0) == 42
}

test "a save that fails gives no clean copy" {
  var machine = new_machine(small, budget: 0)
  machine.map(1, 0)
  machine.write(1, 0, 0, 42)
  if each(true, false) {
    machine.dram.is_store_down = true
    expect machine.save(1, 0) fails :save_failed
  } else {
    machine.dram.flip(8, :uncorrectable)
    expect machine.save(1, 0) fails :lost
  }

  machine.dram.flip(0, :uncorrectable)
  expect machine.read(1, 0) fails :lost
}

test "a save that finds a clean page damaged saves the reloaded page" {
  var machine = new_machine(small, budget: 0)
  machine.map(1, 0)
  machine.dram.flip(8, :uncorrectable)
  machine.save(1, 0)
  expect machine.take_outcomes().map(outcome => outcome.reloaded.size) == [1]
  machine.layer.unmap(1, 0)
  machine.map(1, 0, :stored)
  expect machine.read(1, 0, 8) == 0
}
