// Slow, plain versions of the package's rules, for other tests to compare it with. PlainHistory
// stands for the history, PlainDamage for the simulated memory, and Run for a whole machine.

import random
import ./geometry { Cell, Column, Frame, Geometry, Line, Row, Shape }
import ./helpers { flip_and_scrub }
import ./history { Diagnosis, Thresholds }
import ./machine { Machine }
import ./memory { Page, Report, Severity }
import ./outcome { Actions, Outcome }
import ./retire { BadRaise, Fault, Layer, PageAtRisk, Source, Task }
import ./simulated { Site }

// Keeps every time at which a cell erred, for the 64 cells that erred last. The newest is last.
pub data PlainHistory {
  thresholds: Thresholds,
  cells: List<(Cell, List<Duration>)> = [],
  condemned: List<Line> = [],
}

pub fn PlainHistory.record(edit self, cell: Cell, at: Duration) -> Diagnosis {
  window = @thresholds.window
  var times = List<Duration>()
  if @cells.find_where(((known, _)) => known == cell) is some(i) { times = @cells.remove(i).1 }
  if times.last() is some(last) and (at - last).abs() > window { times.clear() }
  times.push(at)
  @cells.push((cell, times))

  recent = @cells
    .filter(((other, its)) => other.bank == cell.bank and (at - its[its.size - 1]).abs() <= window)
    .map(((other, _)) => other)
    .filter(other => not @condemned.any(line => line.has(other)))
  if @cells.size > 64 { _ = @cells.remove(0) }

  if recent.count(other => other.row == cell.row) >= @thresholds.cells {
    :line(:row(Row { bank: cell.bank, row: cell.row }))
  } else if recent.count(other => other.column == cell.column) >= @thresholds.cells {
    :line(:column(Column { bank: cell.bank, column: cell.column }))
  } else if times.size >= @thresholds.repeats {
    :cell
  } else {
    :isolated
  }
}

// Keeps all of its damage in two lists, and searches both for each word.
pub data PlainDamage {
  geometry: Geometry,
  defects: List<(Site, Severity)> = [],
  flips: List<(Int, Severity)> = [],
  reports: List<Report> = [],
}

pub fn PlainDamage.read(edit self, address: Int) -> Bool {
  cell = @geometry.decode(address) else panic("it's in the memory")
  sites: List<Site> = [:cell(cell), :line(cell.whole_row()), :line(cell.whole_column())]
  flipped = @flips.filter(flip => flip.0 / 8 == address / 8).map(flip => flip.1)
  if not flipped.has(:uncorrectable) { @cure(address, 8) }

  errors = flipped + @defects.filter(defect => sites.has(defect.0)).map(defect => defect.1)
  severity: Severity = if errors.has(:uncorrectable) { :uncorrectable } else { :corrected }
  if not errors.is_empty() { @reports.push(Report { address, severity, at: 0s }) }
  severity == :corrected
}

// Removes the flips in the word or the frame, of this size, that holds an address.
pub fn PlainDamage.cure(edit self, address: Int, size: Int) {
  @flips.retain(flip => flip.0 / size != address / size)
}

pub const task_count = 4

pub data Setup { shape: Shape, budget: Int, thresholds: Thresholds, page_count: Int? }

pub fn Setup.total_words(self) -> Int { @shape.banks * @shape.rows * @shape.columns }
fn Setup.page_words(self) -> Int { @shape.page_bytes / 8 }
pub fn Setup.frame_count(self) -> Int { @total_words() / @page_words() }
fn Setup.page_limit(self) -> Int { @page_count else @frame_count() }

pub type Kind = usual | varied

// A usual memory has 32 frames and the default settings. A varied one has from 1 to 64 frames, each
// of which is anything from one word to all of the rows.
pub fn any_setup(kind: Kind, edit rng: random.Rng) -> Setup {
  hashes_banks = rng.chance(0.5)
  if kind is :usual {
    burst = 1 << rng.below(5)
    shape = Shape { banks: 2, rows: 8, columns: 16, page_bytes: 64, burst, hashes_banks }
    return Setup { shape, budget: rng.below(21), thresholds: Thresholds {}, page_count: none }
  }

  column_bits = rng.below(5)
  banks = 1 << rng.below(3)
  rows = 1 << rng.below(5)
  columns = 1 << column_bits
  frame_count = min(64 >> min(rng.below(7), rng.below(7)), banks * rows * columns)
  page_bytes = banks * rows * columns * 8 / frame_count
  burst = 1 << rng.below(column_bits + 1)
  Setup {
    shape: Shape { banks, rows, columns, page_bytes, burst, hashes_banks },
    budget: min(rng.below(frame_count + 1), rng.below(frame_count + 1)),
    thresholds: Thresholds {
      repeats: 2 + rng.below(3),
      cells: 2 + rng.below(4),
      window: [0s, 3h, 24h, 1000h][rng.below(4)],
    },
    page_count: rng.below(2 * frame_count + 2),
  }
}

pub data Owed {
  owners: Set<Task>,
  words: List<u64>,
  clean_copy: Source?,
  // What an owner last saved, or else what the page was mapped with if that came from the store.
  last_save: List<u64>?,
  is_lost: Bool = false,
  frame: Frame? = none,
  // The owners who lost the page, and weren't the one to restart it.
  cut_off: Set<Task> = Set(),
}

fn Owed.is_lost_to(self, task: Task) -> Bool { @is_lost or @cut_off.has(task) }

// A machine, and a plain record of what its tasks are owed. The record is kept from their own
// actions and the layer's output, and each method here holds the machine to it.
pub data Run {
  machine: Machine,
  setup: Setup,
  pages: Map<Page, Owed> = Map(),
  store: Map<Page, List<u64>> = Map(),
  retired: Set<Frame> = Set(),
  faulty: Set<Frame> = Set(),
}

pub fn Run.new(setup: Setup) -> Run {
  geometry = Geometry(setup.shape)
  var machine = Machine(geometry, setup.budget)
  machine.layer = Layer(geometry, setup.budget, setup.thresholds, setup.page_count)
  Run { machine, setup }
}

pub fn Run.frames_in_use(self) -> Set<Frame> { Set.of(@pages.filter_map((_, owed) => owed.frame)) }
fn Run.free_frames(self) -> Int { @setup.frame_count() - @retired.size - @frames_in_use().size }

// Each page that isn't lost is owed a frame, whether or not it has one now.
fn Run.available_frames(self) -> Int {
  live_pages = @pages.count((_, owed) => not owed.is_lost)
  max(@setup.frame_count() - live_pages - max(@setup.budget, @retired.size), 0)
}

// Why a page can't be given a frame now, if it can't. Any free frame will do for one that's
// waiting.
fn Run.obstacle(self, page: Page, source: Source?) -> Fault? {
  is_waiting = @pages.get(page) is some(owed) and not owed.is_lost
  room = if is_waiting { @free_frames() } else { @available_frames() }
  if room == 0 { return :out_of_memory }
  is_stored = @stored_words(page) is not none and not @machine.dram.is_store_down
  if source == :zeros or is_stored { none } else { :load_failed }
}

// Anyone may map what's in the store, but a page that's mapped is only owed its own save.
fn Run.stored_words(self, page: Page) -> List<u64>? {
  if @pages.get(page) is some(owed) { return owed.last_save }
  @store.get(page)
}

// Checks that an outcome follows the rules, and updates the record from it.
pub fn Run.follow(edit self, outcome: Outcome) {
  retired_before = @retired.size
  @follow_actions(outcome.actions())
  if outcome.severity == :corrected { expect @retired.size <= max(retired_before, @setup.budget) }
  if outcome.diagnosis is not :line(_) { expect outcome.retired.size <= 1 }
  for move in outcome.moved + outcome.reloaded { expect outcome.retired.has(move.from) }

  expect @machine.dram.geometry.encode(outcome.cell) is not none
  if outcome.diagnosis is :cell | :line(_) { @faulty.add_all(@endangered_by(outcome)) }
  expect outcome.harmed() == @harmed_by(outcome.actions())
}

// Finds the frames that a diagnosis endangers by looking at every word of the memory.
pub fn Run.endangered_by(self, outcome: Outcome) -> Set<Frame> {
  var frames = Set<Frame>()
  for word in 0..@setup.total_words() {
    cell = @machine.dram.geometry.decode(word * 8) else panic("it's in the memory")
    is_endangered = match outcome.diagnosis {
      :cell => cell == outcome.cell
      :line(line) => line.has(cell)
      :isolated | :known_line => false
    }

    if is_endangered { frames.add(Frame(u32(word / @setup.page_words()))) }
  }

  frames
}

fn Run.harmed_by(self, done: Actions) -> List<Task> {
  var harmed = Set<Task>()
  for loss in done.lost { harmed.add_all(@pages[loss.page].owners) }
  harmed.keys().sorted()
}

fn Run.follow_actions(edit self, done: Actions) {
  for frame in done.retired { expect @retired.add(frame) }
  for move in done.moved + done.reloaded {
    edit owed = @pages[move.page]
    expect not @retired.has(move.to)
    expect owed.frame is none or owed.frame == move.from
    owed.frame = move.to
  }

  for move in done.reloaded { expect @pages[move.page].clean_copy is not none }
  for page in done.waiting {
    edit owed = @pages[page]
    expect owed.clean_copy is not none
    if owed.frame is some(frame) { expect done.retired.has(frame) }
    owed.frame = none
  }

  for loss in done.lost {
    edit owed = @pages[loss.page]
    expect owed.clean_copy is none and not owed.is_lost and Set.of(loss.owners) == owed.owners
    owed.is_lost = true
    owed.frame = none
  }

  for page in done.waiting { expect @obstacle(page, @pages[page].clean_copy) is not none }
}

// Checks that nothing happened but what the output named.
pub fn Run.settle(edit self, touched: Page? = none) {
  for outcome in @machine.take_outcomes() { @follow(outcome) }

  var held = Set<Frame>()
  for page, edit owed in @pages {
    frame = @machine.layer.frame_of(page)
    if touched == page and owed.frame is none and not owed.is_lost { owed.frame = frame }
    expect frame == owed.frame
    if frame is some(own) { expect held.add(own) and not @retired.has(own) }
  }

  expect @machine.layer.retired_count() == @retired.size
  expect @machine.layer.budget_left() == max(@setup.budget - @retired.size, 0)
  expect @machine.layer.available_frames() == @available_frames()
}

// Checks every page's owners, and that a page with none has no frame.
pub fn Run.check_owners(self) {
  for n in 0..=@setup.page_limit() {
    page = Page(u32(n))
    if not @pages.has(page) { expect @machine.layer.frame_of(page) is none }
    for k in 0..task_count {
      task = Task(u32(k))
      expect @machine.layer.owns(task, page) == (@pages.get(page)?.owners.has(task) else false)
    }
  }
}

fn Run.disown(edit self, task: Task, page: Page) {
  edit owed = @pages[page]
  expect owed.owners.swap_remove(task)
  _ = owed.cut_off.swap_remove(task)
  if owed.cut_off == owed.owners {
    owed = Owed { ..owed, is_lost: true, frame: none, clean_copy: none }
  }

  if owed.owners.is_empty() { _ = @pages.swap_remove(page) }
}

fn Run.try_request(edit self, task: Task, page: Page, edit rng: random.Rng) fails Fault {
  word = rng.below(@setup.page_words())
  match rng.below(16) {
    0..=5 => {
      value = @machine.read(task, page, word * 8)
      expect value == @pages[page].words[word]
    }
    6..=10 => {
      value = rng.next()
      @machine.write(task, page, word * 8, value)
      @pages[page].words[word] = value
      @pages[page].clean_copy = none
    }
    11 | 12 => {
      @machine.save(task, page)
      @pages[page].clean_copy = :stored
      @store[page] = @pages[page].words
      @pages[page].last_save = @store[page]
    }
    13 | 14 => {
      other = Task(u32(rng.below(task_count)))
      if @pages[page].owners.has(task) and @pages[page].cut_off.has(other) {
        expect @machine.layer.share(task, page, other) fails :lost
        return
      }

      @machine.layer.share(task, page, other)
      @pages[page].owners.add(other)
    }
    else => {
      @machine.layer.unmap(task, page)
      @disown(task, page)
      return
    }
  }

  expect @pages[page].owners.has(task) and not @pages[page].is_lost_to(task)
}

// The request has to be refused just when the record gives a reason, and with that reason.
fn Run.map(edit self, task: Task, page: Page, source: Source) {
  refusal: Fault? = if Int(page) >= @setup.page_limit() {
    :no_such_page
  } else if @pages.has(page) {
    :page_in_use
  } else {
    @obstacle(page, source)
  }

  var fault: Fault? = none
  @machine.map(task, page, source) catch e { fault = e }
  expect fault == refusal
  if fault is none {
    words = @words_from(source, page)
    last_save = if source is :stored { @stored_words(page) } else { none }
    @pages[page] = Owed { owners: Set.of([task]), words, clean_copy: source, last_save }
  }

  @settle(if fault is none { page } else { none })
}

fn Run.words_from(self, source: Source, page: Page) -> List<u64> {
  if source is :zeros { return List.filled(@setup.page_words(), u64(0)) }
  @stored_words(page) else panic("the request should have been refused")
}

pub fn Run.restart(edit self, task: Task, page: Page, source: Source) {
  refusal: Fault? = if not (@pages.get(page)?.owners.has(task) else false) {
    :not_owner
  } else if not @pages[page].is_lost {
    :not_lost
  } else {
    @obstacle(page, source)
  }

  var fault: Fault? = none
  @machine.restart(task, page, source) catch e { fault = e }
  expect fault == refusal
  if fault is none {
    owners = @pages[page].owners
    cut_off = owners.difference(Set.of([task]))
    words = @words_from(source, page)
    @pages[page] = Owed { ..@pages[page], words, clean_copy: source, is_lost: false, cut_off }
  }

  @settle(if fault is none { page } else { none })
}

pub fn Run.end_task(edit self, task: Task) {
  @machine.layer.end_task(task)
  for page in @pages.keys() {
    if @pages[page].owners.has(task) { @disown(task, page) }
  }

  @settle()
  @check_owners()
}

// One task ends, or does something to one page. If it's refused, the reason has to be true.
pub fn Run.request(edit self, edit rng: random.Rng) {
  task = Task(u32(rng.below(task_count)))
  if rng.chance(0.015) {
    @end_task(task)
    return
  }

  @use_page(task, Page(u32(rng.below(@setup.page_limit() + 1))), edit rng)
}

pub fn Run.use_page(edit self, task: Task, page: Page, edit rng: random.Rng) {
  if not @pages.has(page) or rng.chance(0.05) {
    is_stored = rng.chance(if @store.has(page) { 0.7 } else { 0.1 })
    @map(task, page, if is_stored { :stored } else { :zeros })
    if not @pages.has(page) { return }
  }

  var fault: Fault? = none
  @try_request(task, page, edit rng) catch e { fault = e }
  @settle(page)
  if fault is not some(reason) { return }

  owed = @pages[page]
  expect owed.owners.has(task) == (reason != :not_owner)
  if owed.cut_off.has(task) { expect reason == :lost }
  expect match reason {
    :not_owner => true
    :lost => owed.is_lost_to(task)
    :out_of_memory | :load_failed =>
      owed.frame is none and @obstacle(page, owed.clean_copy) == reason
    :save_failed => @machine.dram.is_store_down and owed.frame is not none
    :no_such_page | :page_in_use | :not_lost => false
  }
}

pub fn any_severity(edit rng: random.Rng) -> Severity {
  if rng.chance(0.25) { :uncorrectable } else { :corrected }
}

pub fn Run.decay(edit self, edit rng: random.Rng) {
  @machine.dram.now += rng.below(3) * 1h
  address = rng.below(@setup.total_words() * 8)
  cell = @machine.dram.geometry.decode(address) else panic("it's in the memory")
  severity = any_severity(edit rng)
  match rng.below(16) {
    0 => @machine.dram.damage(:line(cell.whole_row()), severity)
    1 => @machine.dram.damage(:line(cell.whole_column()), severity)
    2 | 3 => @machine.dram.damage(:cell(cell), severity)
    4 | 5 => @machine.dram.is_store_down = not @machine.dram.is_store_down
    6..=10 => @machine.dram.flip(address, severity)
    else => @machine.scrub(@machine.dram.geometry.frame_of(address))
  }

  @settle()
}

// It does nothing to a page that has no frame.
pub fn Run.flip_and_scrub(edit self, page: Page) {
  frame = @machine.layer.frame_of(page) else return
  flip_and_scrub(edit @machine, frame)
  @settle()
}

// Damages each page in turn and reads it back, since a wrong clean copy only shows when it's used.
pub fn Run.damage_every_page(edit self) {
  @machine.dram.is_store_down = false
  for page in @pages.keys() {
    if @pages[page].frame is not none {
      @flip_and_scrub(page)
      expect @pages[page].is_lost == (@pages[page].clean_copy is none)
    }

    owners = @pages[page].owners.keys().sorted_by(task => @pages[page].cut_off.has(task))
    var fault: Fault? = none
    for word, value in copy @pages[page].words {
      expect value == (@machine.read(owners[0], page, word * 8) catch e {
        fault = e
        break
      })
    }

    @settle(page)
    if fault is some(reason) {
      expect reason == if @pages[page].is_lost { :lost } else { :out_of_memory }
    }

    for task in owners {
      @machine.layer.unmap(task, page)
      @disown(task, page)
    }
  }
}

pub fn Run.pages_at_risk(self) -> List<PageAtRisk> {
  risks = @pages.filter_map((page, owed) => {
    frame = try owed.frame
    if not @faulty.has(frame) { return none }
    owners = owed.owners.keys().sorted()
    PageAtRisk { page, frame, owners, has_clean_copy: owed.clean_copy is not none }
  })

  risks.sorted_by(risk => (risk.has_clean_copy, Int(risk.frame)))
}

// Returns the free frames that are faulty, or those that aren't, lowest first.
fn Run.spares(self, are_faulty: Bool) -> List<Frame> {
  taken = @retired.union(@frames_in_use())
  List
    .filled_by(@setup.frame_count(), n => Frame(u32(n)))
    .filter(frame => not taken.has(frame) and @faulty.has(frame) == are_faulty)
}

// What a rescue does, apart from which sound frame each page gets.
data Plan {
  retired: List<Frame> = [],
  moved: List<Page> = [],
  reloaded: List<Page> = [],
  waiting: List<Page> = [],
  lost: List<Page> = [],
}

fn Run.plan_rescue(self, limit: Int) -> Plan {
  var plan = Plan {}, risks = @pages_at_risk(), dram = copy @machine.dram
  var sound_spares = @spares(are_faulty: false).size, faulty_spares = @spares(are_faulty: true)
  for _ in 0..limit {
    has_budget = @retired.size + plan.retired.size < @setup.budget
    if risks.is_empty() {
      faulty_spares.sort()
      if has_budget and not faulty_spares.is_empty() { plan.retired.push(faulty_spares.remove(0)) }
      continue
    }

    if sound_spares == 0 { break }
    risk = risks.remove(0)
    is_readable = dram.scrub(risk.frame)
    edit frames = if has_budget or not is_readable { plan.retired } else { faulty_spares }
    frames.push(risk.frame)

    if is_readable {
      plan.moved.push(risk.page)
      sound_spares -= 1
    } else if not risk.has_clean_copy {
      plan.lost.push(risk.page)
    } else if dram.is_store_down and @pages[risk.page].clean_copy == :stored {
      plan.waiting.push(risk.page)
    } else {
      plan.reloaded.push(risk.page)
      sound_spares -= 1
    }
  }

  plan
}

pub fn Run.rescue(edit self, limit: Int) {
  plan = @plan_rescue(limit)
  rescue = @machine.rescue(limit)
  expect plan == Plan {
    retired: rescue.retired,
    moved: rescue.moved.map(move => move.page),
    reloaded: rescue.reloaded.map(move => move.page),
    waiting: rescue.waiting,
    lost: rescue.lost.map(loss => loss.page),
  }

  for move in rescue.moved + rescue.reloaded { expect not @faulty.has(move.to) }
  expect rescue.harmed() == @harmed_by(rescue)
  @follow_actions(rescue)
  @settle()
  expect rescue.still_at_risk == @pages_at_risk().size and @machine.dram.next_report() is none
}

pub fn Run.raise_budget(edit self, extra: Int) {
  budget = @setup.budget + extra
  gained = max(budget, @retired.size) - max(@setup.budget, @retired.size)
  refusal: BadRaise? = if extra < 0 or budget > @setup.frame_count() {
    :out_of_range
  } else if gained > @available_frames() {
    :too_few_frames
  } else {
    none
  }

  var reason: BadRaise? = none
  @machine.layer.raise_budget(extra) catch e { reason = e }
  expect reason == refusal
  if reason is none { @setup.budget = budget }
  @settle()
}
