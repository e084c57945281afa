// Several tasks take turns at random while the memory decays. A plain record of what they're owed
// is kept from their own actions and the layer's output, and the layer is held to it.

import random
import ./geometry { Cell, Shape }
import ./memory { Report, Severity }
import ./model { PlainHistory }

const frame_count = 32
const page_count = 32
const task_count = 4
const words = 8

data Owed {
  owners: Set<Task>,
  words: [u64; words] = [0; words],
  is_clean: Bool = true,
  is_lost: Bool = false,
  frame: Frame?,
}

data Run {
  machine: Machine,
  budget: Int,
  pages: Map<Page, Owed> = Map(),
  retired: Set<Frame> = Set(),
}

fn start(budget: Int, edit rng: random.Rng) -> Run {
  shape = Shape {
    banks: 2,
    rows: 8,
    columns: 16,
    page_bytes: words * 8,
    burst: 1 << rng.below(5),
    hashes_banks: rng.chance(0.5),
  }

  Run { machine: Machine(Geometry(shape), budget), budget }
}

// Checks that an outcome follows the rules, and updates the record from it.
fn Run.follow(edit self, outcome: Outcome) {
  retired_before = @retired.size
  for frame in outcome.retired { expect @retired.add(frame) }
  if outcome.severity == :corrected { expect @retired.size <= max(retired_before, @budget) }
  if outcome.diagnosis is not :line(_) { expect outcome.retired.size <= 1 }

  for move in outcome.moved + outcome.reloaded {
    edit owed = @pages[move.page]
    expect outcome.retired.has(move.from) and not @retired.has(move.to)
    expect owed.frame is none or owed.frame == move.from
    owed.frame = move.to
  }

  for move in outcome.reloaded { expect @pages[move.page].is_clean }
  for page in outcome.waiting {
    expect @pages[page].is_clean
    @pages[page].frame = none
  }

  var harmed = Set<Task>()
  for loss in outcome.lost {
    edit owed = @pages[loss.page]
    expect not owed.is_clean and not owed.is_lost and Set.of(loss.owners) == owed.owners
    harmed.add_all(owed.owners)
    owed.is_lost = true
    owed.frame = none
  }

  expect outcome.harmed() == harmed.keys().sorted()
}

// Checks that nothing happened but what the output named.
fn Run.settle(edit self, touched: Page? = none) {
  for outcome in @machine.take_outcomes() { @follow(outcome) }

  var held = Set<Frame>()
  for page, edit owed in @pages {
    frame = @machine.layer.frame_of(page)
    if touched == page and owed.frame is none and not owed.is_lost { owed.frame = frame }
    expect frame == owed.frame
    if frame is some(own) { expect held.add(own) and not @retired.has(own) }
  }

  expect @machine.layer.retired_count() == @retired.size
  expect @machine.layer.available_frames() == frame_count - held.size - max(@budget, @retired.size)
}

fn Run.try_request(edit self, task: Task, page: Page, edit rng: random.Rng) fails Fault {
  word = rng.below(words)
  match rng.below(16) {
    0..=5 => {
      value = @machine.read(task, page, word * 8)
      expect value == @pages[page].words[word]
    }
    6..=10 => {
      value = rng.next()
      @machine.write(task, page, word * 8, value)
      @pages[page].words[word] = value
      @pages[page].is_clean = false
    }
    11 | 12 => {
      @machine.save(task, page)
      @pages[page].is_clean = true
    }
    13 | 14 => {
      other = Task(u32(rng.below(task_count)))
      @machine.layer.share(task, page, other)
      @pages[page].owners.add(other)
    }
    else => {
      @machine.layer.unmap(task, page)
      expect @pages[page].owners.swap_remove(task)
      if @pages[page].owners.is_empty() { _ = @pages.swap_remove(page) }
      return
    }
  }

  expect @pages[page].owners.has(task) and not @pages[page].is_lost
}

// One task does something to one page. If it's refused, the reason has to be true.
fn Run.request(edit self, edit rng: random.Rng) {
  task = Task(u32(rng.below(task_count)))
  page = Page(u32(rng.below(page_count)))
  if not @pages.has(page) {
    has_room = @machine.layer.available_frames() > 0
    @machine.map(task, page) catch e {
      expect e == :out_of_memory and not has_room
      return
    }

    @pages[page] = Owed { owners: Set.of([task]), frame: none }
  }

  var fault: Fault? = none
  @try_request(task, page, edit rng) catch e { fault = e }
  @settle(page)
  if fault is not some(reason) { return }

  owed = @pages[page]
  expect owed.owners.has(task) == (reason != :not_owner)
  expect match reason {
    :not_owner => true
    :lost => owed.is_lost
    :out_of_memory => owed.frame is none and @machine.layer.available_frames() == 0
    :load_failed => owed.frame is none and @machine.dram.is_store_down
    :save_failed => @machine.dram.is_store_down or owed.is_lost or owed.is_clean
    :no_such_page | :page_in_use => false
  }
}

fn any_severity(edit rng: random.Rng) -> Severity {
  if rng.chance(0.25) { :uncorrectable } else { :corrected }
}

fn Run.decay(edit self, edit rng: random.Rng) {
  address = rng.below(frame_count * words * 8)
  cell = @machine.dram.geometry.decode(address) else panic("it's in the memory")
  severity = any_severity(edit rng)
  match rng.below(16) {
    0 => @machine.dram.damage(:line(cell.whole_row()), severity)
    1 => @machine.dram.damage(:line(cell.whole_column()), severity)
    2 | 3 => @machine.dram.damage(:cell(cell), severity)
    4 | 5 => @machine.dram.is_store_down = not @machine.dram.is_store_down
    6..=10 => @machine.dram.flip(address, severity)
    else => @machine.scrub(@machine.dram.geometry.frame_of(address))
  }

  @settle()
}

type Budget = Int where 0 <= it <= 20

test "tasks read what was written or fault, however the memory fails" (seed: u32, budget: Budget) {
  var rng = random.new(seed)
  var run = start(budget, edit rng)
  for _ in 0..400 {
    if rng.chance(0.06) { run.decay(edit rng) } else { run.request(edit rng) }
  }
}

// Finds the frames that a diagnosis endangers by looking at every word of the memory.
fn endangered_by(geometry: Geometry, outcome: Outcome) -> Set<Frame> {
  var frames = Set<Frame>()
  for word in 0..frame_count * words {
    cell = geometry.decode(word * 8) else panic("it's in the memory")
    is_endangered = match outcome.diagnosis {
      :cell => cell == outcome.cell
      :line(line) => line.has(cell)
      :isolated | :known_line => false
    }

    if is_endangered { frames.add(Frame(u32(word / words))) }
  }

  frames
}

test "each report retires just what it should" (seed: u32, budget: Budget) {
  var rng = random.new(seed)
  var run = start(budget, edit rng), history = PlainHistory { thresholds: Thresholds {} }
  var condemned = Set<Frame>()
  geometry = copy run.machine.dram.geometry
  for _ in 0..30 {
    for _ in 0..8 { run.request(edit rng) }
    address = rng.below(frame_count * words * 8)
    frame = Frame(u32(address / (words * 8)))
    report = Report { address, severity: any_severity(edit rng), at: rng.below(40) * 1h }
    outcome = with Memory = edit run.machine.dram { run.machine.layer.report(report) }
    expect outcome.cell == geometry.decode(address)
    diagnosis = if condemned.has(frame) {
      :known_line
    } else {
      history.record(outcome.cell, report.at)
    }

    expect outcome.diagnosis == diagnosis

    endangered = endangered_by(geometry, outcome)
    if outcome.diagnosis is :line(_) { condemned.add_all(endangered) }

    // A damaged frame always goes, and then the endangered ones do until the budget is spent.
    var gone = copy run.retired
    if report.severity == :uncorrectable { gone.add(frame) }
    expected = gone.size + min(endangered.difference(gone).size, max(budget - gone.size, 0))
    run.follow(outcome)
    run.settle()
    expect run.retired.size == expected and run.retired.has_all(gone)
    expect endangered.has_all(run.retired.difference(gone))
    expect outcome.moved.all(move => not endangered.has(move.to))

    staying = run.pages.filter_map((page, owed) => {
      if endangered.has(try owed.frame) { page } else { none }
    })

    expect outcome.at_risk.sorted() == staying.sorted()
  }
}
