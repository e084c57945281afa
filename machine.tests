// What a machine does with the reports that are left in the memory's queue.

import random
import ./geometry { Cell, Shape }
import ./helpers { flip_and_queue, flip_and_scrub, new_machine, small }
import ./model { Kind, Run, any_setup }

type Two = u32 where it < 2
type Call = map(Source) | restart(Source) | read | write(u64) | save
data Step { damaged: Two?, ended: Two?, task: Two, page: Two, call: Call }

// Returns what the task is told.
fn Machine.answer(edit self, step: Step) -> Text {
  task = Task(step.task)
  page = Page(step.page)
  {
    match step.call {
      :map(source) => @map(task, page, source)
      :restart(source) => @restart(task, page, source)
      :read => return "{@read(task, page)}"
      :write(value) => @write(task, page, 0, value)
      :save => @save(task, page)
    }
  } catch fault {
    return "{fault}"
  }

  "done"
}

test "tasks can't tell whether a report was delivered at once or left in the queue" (
  steps: List<Step>,
) {
  var prompt = new_machine(Shape { ..small, burst: 8 }, budget: 0)
  for page in [Page(0), 1] { prompt.map(0, page) }
  prompt.write(0, 1, 0, 42)
  var queued = copy prompt
  for step in steps {
    // A page may be waiting in just one of them, and then it can't be given the same damage.
    if step.damaged is some(page)
        and prompt.layer.frame_of(Page(page)) is some(first)
        and queued.layer.frame_of(Page(page)) is some(second) {
      flip_and_scrub(edit prompt, first, offset: 8)
      flip_and_queue(edit queued, second, offset: 8)
    }

    if step.ended is some(task) {
      prompt.layer.end_task(Task(task))
      queued.layer.end_task(Task(task))
    }

    expect queued.answer(step) == prompt.answer(step)
  }
}

// Damages a word and reads it straight from the memory, which leaves its reports in the queue.
// Returns whether the word could be read.
fn Run.queue_errors(edit self, address: Int, reads: Int, edit rng: random.Rng) -> Bool {
  edit dram = @machine.dram
  cell = dram.geometry.decode(address) else panic("it's in the memory")
  match rng.below(6) {
    0 => dram.flip(address, :uncorrectable)
    1 => dram.damage(:cell(cell), :uncorrectable)
    else => dram.damage(:cell(cell), :corrected)
  }

  for _ in 1..reads { _ = dram.read(address) }
  dram.read(address) is not none
}

test "queued reports lose just the written pages that were in unreadable frames" (seed: u32) {
  var rng = random.new(seed)
  var run = Run(any_setup(each(Kind.all), edit rng))
  geometry = copy run.machine.dram.geometry
  for _ in 0..4 {
    for _ in 0..30 { run.request(edit rng) }

    var unreadable = Set<Frame>(), cells = List<Cell?>()
    for _ in 0..rng.below(16) {
      address = rng.below(geometry.total_bytes())
      reads = 1 + rng.below(3)
      if not run.queue_errors(address, reads, edit rng) {
        unreadable.add(geometry.frame_of(address))
      }

      cells.grow_by(reads, geometry.decode(address))
    }

    if rng.chance(0.5) {
      frame = Frame(u32(rng.below(geometry.frame_count())))
      unreadable.add(frame)
      flip_and_scrub(edit run.machine, frame)
    } else {
      _ = run.machine.rescue(0)
    }

    doomed = run.pages.filter((_, owed) => {
      owed.clean_copy is none and owed.frame is some(frame) and unreadable.has(frame)
    })

    outcomes = copy run.machine.outcomes
    lost = outcomes.flat_map(outcome => outcome.lost.map(loss => loss.page))
    expect lost.sorted() == doomed.keys().sorted()
    expect unreadable.all(frame => run.machine.layer.is_retired(frame))
    for i, cell in cells { expect cell == outcomes[i].cell }
    run.settle()
  }

  run.damage_every_page()
}
