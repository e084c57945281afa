// Several tasks take turns at random while the memory decays. A plain record of what they're owed
// is kept from their own actions and the layer's output, and the layer is held to it.

import random
import ./geometry { Cell, Shape }
import ./helpers { flip_and_queue, flip_and_scrub, new_machine, small }
import ./memory { Report, Severity }
import ./model { PlainHistory }
import ./outcome { Actions }
import ./retire { BadRaise, PageAtRisk }

const task_count = 4

data Setup { shape: Shape, budget: Int, thresholds: Thresholds, page_count: Int? }

fn Setup.total_words(self) -> Int { @shape.banks * @shape.rows * @shape.columns }
fn Setup.page_words(self) -> Int { @shape.page_bytes / 8 }
fn Setup.frame_count(self) -> Int { @total_words() / @page_words() }
fn Setup.page_limit(self) -> Int { @page_count else @frame_count() }

type Kind = usual | varied

// A usual memory has 32 frames and the default settings. A varied one has from 1 to 64 frames, each
// of which is anything from one word to all of the rows.
fn any_setup(kind: Kind, edit rng: random.Rng) -> Setup {
  hashes_banks = rng.chance(0.5)
  if kind is :usual {
    burst = 1 << rng.below(5)
    shape = Shape { banks: 2, rows: 8, columns: 16, page_bytes: 64, burst, hashes_banks }
    return Setup { shape, budget: rng.below(21), thresholds: Thresholds {}, page_count: none }
  }

  column_bits = rng.below(5)
  banks = 1 << rng.below(3)
  rows = 1 << rng.below(5)
  columns = 1 << column_bits
  frame_count = min(64 >> min(rng.below(7), rng.below(7)), banks * rows * columns)
  page_bytes = banks * rows * columns * 8 / frame_count
  burst = 1 << rng.below(column_bits + 1)
  Setup {
    shape: Shape { banks, rows, columns, page_bytes, burst, hashes_banks },
    budget: min(rng.below(frame_count + 1), rng.below(frame_count + 1)),
    thresholds: Thresholds {
      repeats: 2 + rng.below(3),
      cells: 2 + rng.below(4),
      window: [0s, 3h, 24h, 1000h][rng.below(4)],
    },
    page_count: rng.below(2 * frame_count + 2),
  }
}

data Owed {
  owners: Set<Task>,
  words: List<u64>,
  clean_copy: Source?,
  // What an owner last saved, or else what the page was mapped with if that came from the store.
  last_save: List<u64>?,
  is_lost: Bool = false,
  frame: Frame? = none,
  // The owners who lost the page, and weren't the one to restart it.
  cut_off: Set<Task> = Set(),
}

fn Owed.is_lost_to(self, task: Task) -> Bool { @is_lost or @cut_off.has(task) }

data Run {
  machine: Machine,
  setup: Setup,
  pages: Map<Page, Owed> = Map(),
  store: Map<Page, List<u64>> = Map(),
  retired: Set<Frame> = Set(),
  faulty: Set<Frame> = Set(),
}

fn start(setup: Setup) -> Run {
  geometry = Geometry(setup.shape)
  layer = Layer(geometry, setup.budget, setup.thresholds, setup.page_count)
  Run { machine: Machine { layer, dram: Dram(geometry) }, setup }
}

fn Run.frames_in_use(self) -> Set<Frame> { Set.of(@pages.filter_map((_, owed) => owed.frame)) }
fn Run.free_frames(self) -> Int { @setup.frame_count() - @retired.size - @frames_in_use().size }

// Each page that isn't lost is owed a frame, whether or not it has one now.
fn Run.available_frames(self) -> Int {
  live_pages = @pages.count((_, owed) => not owed.is_lost)
  max(@setup.frame_count() - live_pages - max(@setup.budget, @retired.size), 0)
}

// Why a page can't be given a frame now, if it can't. Any free frame will do for one that's
// waiting.
fn Run.obstacle(self, page: Page, source: Source?) -> Fault? {
  is_waiting = @pages.get(page) is some(owed) and not owed.is_lost
  room = if is_waiting { @free_frames() } else { @available_frames() }
  if room == 0 { return :out_of_memory }
  is_stored = @stored_words(page) is not none and not @machine.dram.is_store_down
  if source == :zeros or is_stored { none } else { :load_failed }
}

// Anyone may map what's in the store, but a page that's mapped is only owed its own save.
fn Run.stored_words(self, page: Page) -> List<u64>? {
  if @pages.get(page) is some(owed) { return owed.last_save }
  @store.get(page)
}

// Checks that an outcome follows the rules, and updates the record from it.
fn Run.follow(edit self, outcome: Outcome) {
  retired_before = @retired.size
  @follow_actions(outcome.actions())
  if outcome.severity == :corrected { expect @retired.size <= max(retired_before, @setup.budget) }
  if outcome.diagnosis is not :line(_) { expect outcome.retired.size <= 1 }
  for move in outcome.moved + outcome.reloaded { expect outcome.retired.has(move.from) }

  geometry = @machine.dram.geometry
  address = geometry.encode(outcome.cell) else panic("it's in the memory")
  if outcome.diagnosis is :cell { @faulty.add(geometry.frame_of(address)) }
  if outcome.diagnosis is :line(line) { @faulty.extend(geometry.frames_on(line)) }
  expect outcome.harmed() == @harmed_by(outcome.actions())
}

fn Run.harmed_by(self, done: Actions) -> List<Task> {
  var harmed = Set<Task>()
  for loss in done.lost { harmed.add_all(@pages[loss.page].owners) }
  harmed.keys().sorted()
}

fn Run.follow_actions(edit self, done: Actions) {
  for frame in done.retired { expect @retired.add(frame) }
  for move in done.moved + done.reloaded {
    edit owed = @pages[move.page]
    expect not @retired.has(move.to)
    expect owed.frame is none or owed.frame == move.from
    owed.frame = move.to
  }

  for move in done.reloaded { expect @pages[move.page].clean_copy is not none }
  for page in done.waiting {
    edit owed = @pages[page]
    expect owed.clean_copy is not none
    if owed.frame is some(frame) { expect done.retired.has(frame) }
    owed.frame = none
  }

  for loss in done.lost {
    edit owed = @pages[loss.page]
    expect owed.clean_copy is none and not owed.is_lost and Set.of(loss.owners) == owed.owners
    owed.is_lost = true
    owed.frame = none
  }

  for page in done.waiting { expect @obstacle(page, @pages[page].clean_copy) is not none }
}

// Checks that nothing happened but what the output named.
fn Run.settle(edit self, touched: Page? = none) {
  for outcome in @machine.take_outcomes() { @follow(outcome) }

  var held = Set<Frame>()
  for page, edit owed in @pages {
    frame = @machine.layer.frame_of(page)
    if touched == page and owed.frame is none and not owed.is_lost { owed.frame = frame }
    expect frame == owed.frame
    if frame is some(own) { expect held.add(own) and not @retired.has(own) }
  }

  expect @machine.layer.retired_count() == @retired.size
  expect @machine.layer.budget_left() == max(@setup.budget - @retired.size, 0)
  expect @machine.layer.available_frames() == @available_frames()
}

// Checks every page's owners, and that a page with none has no frame.
fn Run.check_owners(self) {
  for n in 0..=@setup.page_limit() {
    page = Page(u32(n))
    if not @pages.has(page) { expect @machine.layer.frame_of(page) is none }
    for k in 0..task_count {
      task = Task(u32(k))
      expect @machine.layer.owns(task, page) == (@pages.get(page)?.owners.has(task) else false)
    }
  }
}

fn Run.disown(edit self, task: Task, page: Page) {
  edit owed = @pages[page]
  expect owed.owners.swap_remove(task)
  _ = owed.cut_off.swap_remove(task)
  if owed.cut_off == owed.owners {
    owed = Owed { ..owed, is_lost: true, frame: none, clean_copy: none }
  }

  if owed.owners.is_empty() { _ = @pages.swap_remove(page) }
}

fn Run.try_request(edit self, task: Task, page: Page, edit rng: random.Rng) fails Fault {
  word = rng.below(@setup.page_words())
  match rng.below(16) {
    0..=5 => {
      value = @machine.read(task, page, word * 8)
      expect value == @pages[page].words[word]
    }
    6..=10 => {
      value = rng.next()
      @machine.write(task, page, word * 8, value)
      @pages[page].words[word] = value
      @pages[page].clean_copy = none
    }
    11 | 12 => {
      @machine.save(task, page)
      @pages[page].clean_copy = :stored
      @store[page] = @pages[page].words
      @pages[page].last_save = @store[page]
    }
    13 | 14 => {
      other = Task(u32(rng.below(task_count)))
      if @pages[page].owners.has(task) and @pages[page].cut_off.has(other) {
        expect @machine.layer.share(task, page, other) fails :lost
        return
      }

      @machine.layer.share(task, page, other)
      @pages[page].owners.add(other)
    }
    else => {
      @machine.layer.unmap(task, page)
      @disown(task, page)
      return
    }
  }

  expect @pages[page].owners.has(task) and not @pages[page].is_lost_to(task)
}

// The request has to be refused just when the record gives a reason, and with that reason.
fn Run.map(edit self, task: Task, page: Page, source: Source) {
  refusal: Fault? = if Int(page) >= @setup.page_limit() {
    :no_such_page
  } else if @pages.has(page) {
    :page_in_use
  } else {
    @obstacle(page, source)
  }

  var fault: Fault? = none
  @machine.map(task, page, source) catch e { fault = e }
  expect fault == refusal
  if fault is none {
    words = @words_from(source, page)
    last_save = if source is :stored { @stored_words(page) } else { none }
    @pages[page] = Owed { owners: Set.of([task]), words, clean_copy: source, last_save }
  }

  @settle(if fault is none { page } else { none })
}

fn Run.words_from(self, source: Source, page: Page) -> List<u64> {
  if source is :zeros { return List.filled(@setup.page_words(), u64(0)) }
  @stored_words(page) else panic("the request should have been refused")
}

fn Run.restart(edit self, task: Task, page: Page, source: Source) {
  refusal: Fault? = if not (@pages.get(page)?.owners.has(task) else false) {
    :not_owner
  } else if not @pages[page].is_lost {
    :not_lost
  } else {
    @obstacle(page, source)
  }

  var fault: Fault? = none
  @machine.restart(task, page, source) catch e { fault = e }
  expect fault == refusal
  if fault is none {
    owners = @pages[page].owners
    cut_off = owners.difference(Set.of([task]))
    words = @words_from(source, page)
    @pages[page] = Owed { ..@pages[page], words, clean_copy: source, is_lost: false, cut_off }
  }

  @settle(if fault is none { page } else { none })
}

fn Run.end_task(edit self, task: Task) {
  @machine.layer.end_task(task)
  for page in @pages.keys() {
    if @pages[page].owners.has(task) { @disown(task, page) }
  }

  @settle()
  @check_owners()
}

// One task ends, or does something to one page. If it's refused, the reason has to be true.
fn Run.request(edit self, edit rng: random.Rng) {
  task = Task(u32(rng.below(task_count)))
  if rng.chance(0.015) {
    @end_task(task)
    return
  }

  @use_page(task, Page(u32(rng.below(@setup.page_limit() + 1))), edit rng)
}

fn Run.use_page(edit self, task: Task, page: Page, edit rng: random.Rng) {
  if not @pages.has(page) or rng.chance(0.05) {
    is_stored = rng.chance(if @store.has(page) { 0.7 } else { 0.1 })
    @map(task, page, if is_stored { :stored } else { :zeros })
    if not @pages.has(page) { return }
  }

  var fault: Fault? = none
  @try_request(task, page, edit rng) catch e { fault = e }
  @settle(page)
  if fault is not some(reason) { return }

  owed = @pages[page]
  expect owed.owners.has(task) == (reason != :not_owner)
  if owed.cut_off.has(task) { expect reason == :lost }
  expect match reason {
    :not_owner => true
    :lost => owed.is_lost_to(task)
    :out_of_memory | :load_failed =>
      owed.frame is none and @obstacle(page, owed.clean_copy) == reason
    :save_failed => @machine.dram.is_store_down and owed.frame is not none
    :no_such_page | :page_in_use | :not_lost => false
  }
}

fn any_severity(edit rng: random.Rng) -> Severity {
  if rng.chance(0.25) { :uncorrectable } else { :corrected }
}

fn Run.decay(edit self, edit rng: random.Rng) {
  @machine.dram.now += rng.below(3) * 1h
  address = rng.below(@setup.total_words() * 8)
  cell = @machine.dram.geometry.decode(address) else panic("it's in the memory")
  severity = any_severity(edit rng)
  match rng.below(16) {
    0 => @machine.dram.damage(:line(cell.whole_row()), severity)
    1 => @machine.dram.damage(:line(cell.whole_column()), severity)
    2 | 3 => @machine.dram.damage(:cell(cell), severity)
    4 | 5 => @machine.dram.is_store_down = not @machine.dram.is_store_down
    6..=10 => @machine.dram.flip(address, severity)
    else => @machine.scrub(@machine.dram.geometry.frame_of(address))
  }

  @settle()
}

// It does nothing to a page that has no frame.
fn Run.flip_and_scrub(edit self, page: Page) {
  frame = @machine.layer.frame_of(page) else return
  flip_and_scrub(edit @machine, frame)
  @settle()
}

// Damages each page in turn and reads it back, since a wrong clean copy only shows when it's used.
fn Run.damage_every_page(edit self) {
  @machine.dram.is_store_down = false
  for page in @pages.keys() {
    if @pages[page].frame is not none {
      @flip_and_scrub(page)
      expect @pages[page].is_lost == (@pages[page].clean_copy is none)
    }

    owners = @pages[page].owners.keys().sorted_by(task => @pages[page].cut_off.has(task))
    var fault: Fault? = none
    for word, value in copy @pages[page].words {
      expect value == (@machine.read(owners[0], page, word * 8) catch e {
        fault = e
        break
      })
    }

    @settle(page)
    if fault is some(reason) {
      expect reason == if @pages[page].is_lost { :lost } else { :out_of_memory }
    }

    for task in owners {
      @machine.layer.unmap(task, page)
      @disown(task, page)
    }
  }
}

test "tasks read what was written or fault, however the memory fails" (seed: u32) {
  var rng = random.new(seed)
  var run = start(any_setup(each(Kind.all), edit rng))
  for _ in 0..400 {
    if rng.chance(0.06) { run.decay(edit rng) } else { run.request(edit rng) }
  }

  run.check_owners()
  run.damage_every_page()
}

// Finds the frames that a diagnosis endangers by looking at every word of the memory.
fn Run.endangered_by(self, outcome: Outcome) -> Set<Frame> {
  var frames = Set<Frame>()
  for word in 0..@setup.total_words() {
    cell = @machine.dram.geometry.decode(word * 8) else panic("it's in the memory")
    is_endangered = match outcome.diagnosis {
      :cell => cell == outcome.cell
      :line(line) => line.has(cell)
      :isolated | :known_line => false
    }

    if is_endangered { frames.add(Frame(u32(word / @setup.page_words()))) }
  }

  frames
}

test "each report retires just what it should" (seed: u32) {
  var rng = random.new(seed)
  setup = any_setup(each(Kind.all), edit rng)
  var run = start(setup), history = PlainHistory { thresholds: setup.thresholds }
  var condemned = Set<Frame>(), faulty = Set<Frame>()
  geometry = copy run.machine.dram.geometry
  for _ in 0..30 {
    for _ in 0..8 { run.request(edit rng) }
    run.machine.dram.is_store_down = rng.chance(0.1)
    address = rng.below(setup.total_words() * 8)
    frame = Frame(u32(address / setup.shape.page_bytes))
    report = Report { address, severity: any_severity(edit rng), at: rng.below(40) * 1h }
    outcome = with Memory = edit run.machine.dram { run.machine.layer.report(report) }
    expect outcome.cell == geometry.decode(address)
    diagnosis = if condemned.has(frame) {
      :known_line
    } else {
      history.record(outcome.cell, report.at)
    }

    expect outcome.diagnosis == diagnosis

    endangered = run.endangered_by(outcome)
    if outcome.diagnosis is :line(line) {
      history.condemned.push(line)
      condemned.add_all(endangered)
    }

    faulty.add_all(endangered)
    in_use = run.frames_in_use()

    // A damaged frame always goes, and then the endangered ones do until the budget is spent.
    var gone = copy run.retired
    if report.severity == :uncorrectable { gone.add(frame) }
    expected = gone.size + min(endangered.difference(gone).size, max(setup.budget - gone.size, 0))
    run.follow(outcome)
    run.settle()
    expect run.retired.size == expected and run.retired.has_all(gone)
    expect endangered.has_all(run.retired.difference(gone))
    expect outcome.moved.all(move => not endangered.has(move.to))

    staying = run.pages.filter_map((page, owed) => {
      if endangered.has(try owed.frame) { page } else { none }
    })

    expect outcome.at_risk.sorted() == staying.sorted()

    // While a page that could be moved stays at risk, the budget isn't spent on empty frames.
    taken = faulty.union(run.retired).union(run.frames_in_use())
    if not staying.is_empty() and taken.size < setup.frame_count() {
      expect in_use.has_all(run.retired.difference(gone))
    }
  }
}

fn Run.pages_at_risk(self) -> List<PageAtRisk> {
  risks = @pages.filter_map((page, owed) => {
    frame = try owed.frame
    if not @faulty.has(frame) { return none }
    owners = owed.owners.keys().sorted()
    PageAtRisk { page, frame, owners, has_clean_copy: owed.clean_copy is not none }
  })

  risks.sorted_by(risk => (risk.has_clean_copy, Int(risk.frame)))
}

// Returns the free frames that are faulty, or those that aren't, lowest first.
fn Run.spares(self, are_faulty: Bool) -> List<Frame> {
  taken = @retired.union(@frames_in_use())
  List
    .filled_by(@setup.frame_count(), n => Frame(u32(n)))
    .filter(frame => not taken.has(frame) and @faulty.has(frame) == are_faulty)
}

// What a rescue does, apart from which sound frame each page gets.
data Plan {
  retired: List<Frame> = [],
  moved: List<Page> = [],
  reloaded: List<Page> = [],
  waiting: List<Page> = [],
  lost: List<Page> = [],
}

fn Run.plan_rescue(self, limit: Int) -> Plan {
  var plan = Plan {}, risks = @pages_at_risk(), dram = copy @machine.dram
  var sound_spares = @spares(are_faulty: false).size, faulty_spares = @spares(are_faulty: true)
  for _ in 0..limit {
    has_budget = @retired.size + plan.retired.size < @setup.budget
    if risks.is_empty() {
      faulty_spares.sort()
      if has_budget and not faulty_spares.is_empty() { plan.retired.push(faulty_spares.remove(0)) }
      continue
    }

    if sound_spares == 0 { break }
    risk = risks.remove(0)
    is_readable = dram.scrub(risk.frame)
    edit frames = if has_budget or not is_readable { plan.retired } else { faulty_spares }
    frames.push(risk.frame)

    if is_readable {
      plan.moved.push(risk.page)
      sound_spares -= 1
    } else if not risk.has_clean_copy {
      plan.lost.push(risk.page)
    } else if dram.is_store_down and @pages[risk.page].clean_copy == :stored {
      plan.waiting.push(risk.page)
    } else {
      plan.reloaded.push(risk.page)
      sound_spares -= 1
    }
  }

  plan
}

fn Run.rescue(edit self, limit: Int) {
  plan = @plan_rescue(limit)
  rescue = @machine.rescue(limit)
  expect plan == Plan {
    retired: rescue.retired,
    moved: rescue.moved.map(move => move.page),
    reloaded: rescue.reloaded.map(move => move.page),
    waiting: rescue.waiting,
    lost: rescue.lost.map(loss => loss.page),
  }

  for move in rescue.moved + rescue.reloaded { expect not @faulty.has(move.to) }
  expect rescue.harmed() == @harmed_by(rescue.actions())
  @follow_actions(rescue.actions())
  @settle()
  expect rescue.still_at_risk == @pages_at_risk().size and @machine.dram.next_report() is none
}

fn Run.raise_budget(edit self, extra: Int) {
  budget = @setup.budget + extra
  gained = max(budget, @retired.size) - max(@setup.budget, @retired.size)
  refusal: BadRaise? = if extra < 0 or budget > @setup.frame_count() {
    :out_of_range
  } else if gained > @available_frames() {
    :too_few_frames
  } else {
    none
  }

  var reason: BadRaise? = none
  @machine.layer.raise_budget(extra) catch e { reason = e }
  expect reason == refusal
  if reason is none { @setup.budget = budget }
  @settle()
}

test "rescues and raises follow a plain plan, while tasks work and the memory fails" (seed: u32) {
  var rng = random.new(seed)
  setup = any_setup(each(Kind.all), edit rng)

  // A short budget leaves more pages at risk.
  var run = start(Setup { ..setup, budget: setup.budget / 4 })
  for _ in 0..400 {
    match rng.below(100) {
      0..=11 => run.decay(edit rng)
      12..=14 => run.rescue(rng.below(6))
      15 | 16 => run.raise_budget(rng.below(7) - 1)
      else => run.request(edit rng)
    }

    expect run.machine.layer.pages_at_risk() == run.pages_at_risk()
  }

  run.check_owners()
  run.damage_every_page()
}

test "restarts give nobody stale data, while tasks share pages and the memory fails" (seed: u32) {
  var rng = random.new(seed)
  var run = start(any_setup(each(Kind.all), edit rng))
  for _ in 0..400 {
    // Most of the work is on a few pages, so that they're shared, lost and restarted many times.
    task = Task(u32(rng.below(task_count)))
    page = Page(u32(rng.below(3)))
    match rng.below(100) {
      0..=3 => run.decay(edit rng)
      4..=7 => run.flip_and_scrub(page)
      8 | 9 => run.rescue(rng.below(6))
      10..=29 => run.restart(task, page, if rng.chance(0.5) { :stored } else { :zeros })
      30..=74 => run.use_page(task, page, edit rng)
      else => run.request(edit rng)
    }

    expect run.machine.layer.pages_at_risk() == run.pages_at_risk()
  }

  run.check_owners()
  run.damage_every_page()
}

test "a restart gives only the page's own save, however often its number is reused" (seed: u32) {
  var rng = random.new(seed)
  var run = start(Setup { ..any_setup(:usual, edit rng), budget: 0 })
  for _ in 0..300 {
    task = Task(u32(rng.below(2)))
    match rng.below(20) {
      0 => run.machine.dram.is_store_down = rng.chance(0.3)
      1 | 2 => run.end_task(task)
      3..=5 => run.flip_and_scrub(0)
      6..=9 => run.restart(task, 0, if rng.chance(0.7) { :stored } else { :zeros })
      else => run.use_page(task, 0, edit rng)
    }
  }
}

type Two = u32 where it < 2
type Call = map(Source) | restart(Source) | read | write(u64) | save
data Step { damaged: Two?, ended: Two?, task: Two, page: Two, call: Call }

// Returns what the task is told.
fn Machine.answer(edit self, step: Step) -> Text {
  task = Task(step.task)
  page = Page(step.page)
  {
    match step.call {
      :map(source) => @map(task, page, source)
      :restart(source) => @restart(task, page, source)
      :read => return "{@read(task, page)}"
      :write(value) => @write(task, page, 0, value)
      :save => @save(task, page)
    }
  } catch fault {
    return "{fault}"
  }

  "done"
}

test "tasks can't tell whether a report was delivered at once or left in the queue" (
  steps: List<Step>,
) {
  var prompt = new_machine(Shape { ..small, burst: 8 }, budget: 0)
  for page in [Page(0), 1] { prompt.map(0, page) }
  prompt.write(0, 1, 0, 42)
  var queued = copy prompt
  for step in steps {
    // A page may be waiting in just one of them, and then it can't be given the same damage.
    if step.damaged is some(page)
        and prompt.layer.frame_of(Page(page)) is some(first)
        and queued.layer.frame_of(Page(page)) is some(second) {
      flip_and_scrub(edit prompt, first, offset: 8)
      flip_and_queue(edit queued, second, offset: 8)
    }

    if step.ended is some(task) {
      prompt.layer.end_task(Task(task))
      queued.layer.end_task(Task(task))
    }

    expect queued.answer(step) == prompt.answer(step)
  }
}

// Damages a word and reads it straight from the memory, which leaves its reports in the queue.
// Returns whether the word could be read.
fn Run.queue_errors(edit self, address: Int, reads: Int, edit rng: random.Rng) -> Bool {
  edit dram = @machine.dram
  cell = dram.geometry.decode(address) else panic("it's in the memory")
  match rng.below(6) {
    0 => dram.flip(address, :uncorrectable)
    1 => dram.damage(:cell(cell), :uncorrectable)
    else => dram.damage(:cell(cell), :corrected)
  }

  for _ in 1..reads { _ = dram.read(address) }
  dram.read(address) is not none
}

test "queued reports lose just the written pages that were in unreadable frames" (seed: u32) {
  var rng = random.new(seed)
  var run = start(any_setup(each(Kind.all), edit rng))
  geometry = copy run.machine.dram.geometry
  for _ in 0..4 {
    for _ in 0..30 { run.request(edit rng) }

    var unreadable = Set<Frame>(), cells = List<Cell?>()
    for _ in 0..rng.below(16) {
      address = rng.below(geometry.total_bytes())
      reads = 1 + rng.below(3)
      if not run.queue_errors(address, reads, edit rng) {
        unreadable.add(geometry.frame_of(address))
      }

      cells.grow_by(reads, geometry.decode(address))
    }

    if rng.chance(0.5) {
      frame = Frame(u32(rng.below(geometry.frame_count())))
      unreadable.add(frame)
      flip_and_scrub(edit run.machine, frame)
    } else {
      _ = run.machine.rescue(0)
    }

    doomed = run.pages.filter((_, owed) => {
      owed.clean_copy is none and owed.frame is some(frame) and unreadable.has(frame)
    })

    outcomes = copy run.machine.outcomes
    lost = outcomes.flat_map(outcome => outcome.lost.map(loss => loss.page))
    expect lost.sorted() == doomed.keys().sorted()
    expect unreadable.all(frame => run.machine.layer.is_retired(frame))
    for i, cell in cells { expect cell == outcomes[i].cell }
    run.settle()
  }

  run.damage_every_page()
}
