// What a machine does with the reports that are left in the memory's queue.

import random
import ./geometry { Cell, Shape }
import ./helpers {
  at_risk, column, flip_and_queue, flip_and_scrub, large, new_machine, pages_of,
  report_corrected_at, retired_frames, row, small,
}
import ./model { Kind, Run, any_setup }
import ./outcome { Move }

test "a report that's still in the memory's queue only harms those who had the page" {
  var machine = new_machine(small, budget: 4, pages: 1, fill: :numbered)
  flip_and_queue(edit machine, 0, offset: 8)
  machine.layer.end_task(1)
  machine.map(2, 9)
  machine.write(2, 9, 0, 42)
  expect machine.read(2, 9) == 42 and machine.take_outcomes().all(one => one.lost.is_empty())
}

test "a page whose report is still in the queue is reloaded before it's written" {
  var machine = new_machine(small, budget: 4, pages: 1, fill: :numbered)
  machine.save(1, 0)
  flip_and_queue(edit machine, 0, offset: 8)
  machine.write(1, 0, 16, 42)
  expect machine.read(1, 0, 16) == 42 and machine.read(1, 0) == 100
}

test "a machine hands over queued reports before a restart" {
  var machine = new_machine(large, budget: 0, pages: 1)
  machine.save(1, 0)
  machine.write(1, 0, 0, 43)
  machine.dram.flip(0, :uncorrectable)
  expect machine.dram.read(0) is none
  machine.restart(1, 0, :stored)
  expect machine.read(1, 0) == 42
}

test "a machine hands over queued reports before and after a rescue" {
  var machine = new_machine(large, budget: 0, pages: 1, fill: :unwritten)
  machine.write(1, 0, 0, 42)
  machine.dram.damage(:line(row(0)), :corrected)
  for address in [0, 8, 16] { _ = machine.dram.read(address) }
  expect machine.rescue(1) == Rescue { moved: [Move { page: 0, from: 0, to: 2 }], still_at_risk: 0 }
  expect machine.dram.next_report() is none and machine.read(1, 0) == 42
  expect machine.rescue(-1) fails NegativeLimit { limit: -1 }
}

test "a machine counts the pages that a rescue's own reports put at risk" {
  var machine = new_machine(large, budget: 0, pages: 3, fill: :unwritten)
  for _ in 0..2 { report_corrected_at(edit machine, row: 0, column: 9) }
  for n in [u32(50), 60] { report_corrected_at(edit machine, row: n, column: 0) }
  machine.dram.damage(:line(column(0)), :corrected)
  expect at_risk(machine) == [Page(0)]

  // Copying page 0 shows a third cell of the column, which is in every even frame.
  first = machine.rescue(10)
  expect pages_of(first.moved) == [Page(0)] and first.still_at_risk == 1
  second = machine.rescue(10)
  expect pages_of(second.moved) == [Page(2)] and second.still_at_risk == 0
}

// Page 0 has a bad cell, whose two reports are still queued. Frame 1 is free, and is the next to be
// handed out, but its first word is unreadable.
fn with_unreadable_spare(is_for_good: Bool) -> Machine {
  var machine = new_machine(large, budget: 4, pages: 1)
  machine.dram.damage(:cell(Cell { bank: 0, row: 0, column: 3 }), :corrected)
  if is_for_good {
    machine.dram.damage(:cell(Cell { bank: 0, row: 0, column: 256 }), :uncorrectable)
  } else {
    machine.dram.flip(4096, :uncorrectable)
  }

  for _ in 0..2 { _ = machine.dram.read(24) }
  machine
}

fn expect_no_harm(edit machine: Machine) {
  expect machine.read(1, 0) == 42 and retired_frames(machine) == [Frame(0), 1]
  outcomes = machine.take_outcomes()
  expect outcomes.all(outcome => outcome.harmed().is_empty())

  // The last report comes from copying the page.
  expect outcomes.map(outcome => outcome.cell.column) == [u16(3), 3, 256, 3]
}

test "a page isn't lost to a queued report about a frame that was free" {
  var machine = with_unreadable_spare(is_for_good: each(false, true))
  expect machine.dram.read(4096) is none
  expect_no_harm(edit machine)
}

test "a page isn't lost to a scrub of a free frame while its own reports are queued" {
  var machine = with_unreadable_spare(is_for_good: each(false, true))
  machine.scrub(1)
  expect_no_harm(edit machine)
}

test "a page stays at risk if the only spare has a queued uncorrectable error" {
  var machine = new_machine(large, budget: 1, pages: 255)
  machine.dram.damage(:cell(Cell { bank: 0, row: 0, column: 3 }), :corrected)
  machine.dram.flip(1_044_480, :uncorrectable)
  for address in [24, 24, 1_044_480] { _ = machine.dram.read(address) }
  expect machine.read(1, 0) == 42 and machine.layer.frame_of(0) == Frame(0)

  [first, second, third] = machine.take_outcomes() else panic("three reports")
  expect second.diagnosis == :cell and second.retired.is_empty() and second.at_risk == [Page(0)]
  expect third.retired == [Frame(255)] and machine.layer.budget_left() == 0
  expect [first, second, third].all(outcome => outcome.harmed().is_empty())
}

test "a clean page that's reloaded into a frame with a queued uncorrectable error then waits" {
  var machine = new_machine(large, budget: 1, pages: 255)
  machine.save(1, 0)
  for address in [0, 1_044_480] { machine.dram.flip(address, :uncorrectable) }
  for address in [0, 1_044_480] { _ = machine.dram.read(address) }
  expect machine.read(1, 0) fails :out_of_memory

  [first, second] = machine.take_outcomes() else panic("two reports")
  expect first.reloaded == [Move { page: 0, from: 0, to: 255 }] and first.retired == [Frame(0)]
  expect second.retired == [Frame(255)] and second.waiting == [Page(0)]
  expect first.harmed().is_empty() and second.harmed().is_empty()

  machine.layer.unmap(1, 9)
  expect machine.read(1, 0) == 42 and machine.layer.frame_of(0) == Frame(9)
}

test "a share leaves the queue alone, and a refused read hands it over" {
  var machine = new_machine(large, budget: 0, pages: 1)
  machine.dram.flip(0, :uncorrectable)
  _ = machine.dram.read(0)
  machine.layer.share(1, 0, 2)
  expect machine.take_outcomes().is_empty()
  expect machine.read(3, 0) fails :not_owner

  [outcome] = machine.take_outcomes() else panic("one report")
  expect outcome.lost.map(loss => loss.page) == [Page(0)] and outcome.retired == [Frame(0)]
  expect outcome.harmed() == [Task(1), 2]
}

type Two = u32 where it < 2
type Call = map(Source) | restart(Source) | read | write(u64) | save
data Step { damaged: Two?, ended: Two?, task: Two, page: Two, call: Call }

// Returns what the task is told.
fn Machine.answer(edit self, step: Step) -> Text {
  task = Task(step.task)
  page = Page(step.page)
  {
    match step.call {
      :map(source) => @map(task, page, source)
      :restart(source) => @restart(task, page, source)
      :read => return "{@read(task, page)}"
      :write(value) => @write(task, page, 0, value)
      :save => @save(task, page)
    }
  } catch fault {
    return "{fault}"
  }

  "done"
}

test "tasks can't tell whether a report was delivered at once or left in the queue" (
  steps: List<Step>,
) {
  var prompt = new_machine(Shape { ..small, burst: 8 }, budget: 0)
  for page in [Page(0), 1] { prompt.map(0, page) }
  prompt.write(0, 1, 0, 42)
  var queued = copy prompt
  for step in steps {
    // A page may be waiting in just one of them, and then it can't be given the same damage.
    if step.damaged is some(page)
        and prompt.layer.frame_of(Page(page)) is some(first)
        and queued.layer.frame_of(Page(page)) is some(second) {
      flip_and_scrub(edit prompt, first, offset: 8)
      flip_and_queue(edit queued, second, offset: 8)
    }

    if step.ended is some(task) {
      prompt.layer.end_task(Task(task))
      queued.layer.end_task(Task(task))
    }

    expect queued.answer(step) == prompt.answer(step)
  }
}

// Damages a word and reads it straight from the memory, which leaves its reports in the queue.
// Returns whether the word could be read.
fn Run.queue_errors(edit self, address: Int, reads: Int, edit rng: random.Rng) -> Bool {
  edit dram = @machine.dram
  cell = dram.geometry.decode(address) else panic("it's in the memory")
  match rng.below(6) {
    0 => dram.flip(address, :uncorrectable)
    1 => dram.damage(:cell(cell), :uncorrectable)
    else => dram.damage(:cell(cell), :corrected)
  }

  for _ in 1..reads { _ = dram.read(address) }
  dram.read(address) is not none
}

test "queued reports lose just the written pages that were in unreadable frames" (seed: u32) {
  var rng = random.new(seed)
  var run = Run(any_setup(each(Kind.all), edit rng))
  geometry = copy run.machine.dram.geometry
  for _ in 0..4 {
    for _ in 0..30 { run.request(edit rng) }

    var unreadable = Set<Frame>(), cells = List<Cell?>()
    for _ in 0..rng.below(16) {
      address = rng.below(geometry.total_bytes())
      reads = 1 + rng.below(3)
      if not run.queue_errors(address, reads, edit rng) {
        unreadable.add(geometry.frame_of(address))
      }

      cells.grow_by(reads, geometry.decode(address))
    }

    if rng.chance(0.5) {
      frame = Frame(u32(rng.below(geometry.frame_count())))
      unreadable.add(frame)
      flip_and_scrub(edit run.machine, frame)
    } else {
      _ = run.machine.rescue(0)
    }

    doomed = run.pages.filter((_, owed) => {
      owed.clean_copy is none and owed.frame is some(frame) and unreadable.has(frame)
    })

    outcomes = copy run.machine.outcomes
    lost = outcomes.flat_map(outcome => outcome.lost.map(loss => loss.page))
    expect lost.sorted() == doomed.keys().sorted()
    expect unreadable.all(frame => run.machine.layer.is_retired(frame))
    for i, cell in cells { expect cell == outcomes[i].cell }
    run.settle()
  }

  run.damage_every_page()
}
