// Simulated error-correcting memory, which can be given faults and reports the errors that reads
// run into.

pub module

import ./geometry { Cell, Frame, Geometry, Line, word_bytes }
import ./memory { Memory, Page, Report, Severity }

pub type Site = cell(Cell) | line(Line)

data Defect { site: Site, severity: Severity }

pub type Dram {
  pub readonly geometry: Geometry,
  // A frame that isn't here is all zeros, so a large memory costs only what's been written.
  contents: Map<Frame, List<u64>> = Map(),
  // A defect is filed under the first frame that it's in. All the rows through a frame start in the
  // same frame, and so do all the columns, so one key in each map finds just that frame's defects.
  bad_cells: Map<Frame, List<Defect>> = Map(),
  bad_rows: Map<Frame, List<Defect>> = Map(),
  bad_columns: Map<Frame, List<Defect>> = Map(),
  // The inner key is a word's index in its frame.
  flips: Map<Frame, Map<Int, Severity>> = Map(),
  store: Map<Page, List<u64>> = Map(),
  reports: Deque<Report> = Deque(),
  // The time that's put on reports.
  pub now: Duration = 0s,
  pub is_store_down: Bool = false,
}

pub fn Dram.new(geometry: Geometry) -> Dram { Dram { geometry } }

// Breaks a cell or a line for good, so that each read of it has an error.
pub fn Dram.damage(edit self, site: Site, severity: Severity) {
  frame = @first_frame(site) else return
  @defects_like(site).get_or_insert(frame, []).push(Defect { site, severity })
}

// Upsets one word, as a cosmic ray would. It's cured by a write, or by a read that corrects it.
pub fn Dram.flip(edit self, address: Int, severity: Severity) {
  require 0 <= address < @geometry.total_bytes()

  index = @word_index(address)
  edit flips = @flips.get_or_insert(@geometry.frame_of(address), Map())
  if flips.get(index) != :uncorrectable { flips[index] = severity }
}

// Returns the word that holds this address, or none if it has an uncorrectable error.
pub fn Dram.read(edit self, address: Int) -> u64? {
  if not @check(address, words: 1) { return none }
  words = @contents.get(@geometry.frame_of(address)) else return 0
  words[@word_index(address)]
}

pub fn Dram.write(edit self, address: Int, value: u64) {
  @cure(address)
  size = @geometry.page_bytes() / word_bytes
  index = @word_index(address)
  edit words = @contents.get_or_insert_by(@geometry.frame_of(address), () => List.filled(size, 0))
  words[index] = value
}

// Reads every word of a frame, as a patrol would, and returns false if any is unreadable.
pub fn Dram.scrub(edit self, frame: Frame) -> Bool {
  @check(@geometry.start_of(frame), words: @geometry.page_bytes() / word_bytes)
}

// Returns the oldest report that hasn't been collected.
pub fn Dram.next_report(edit self) -> Report? { @reports.pop_front() }

pub Dram is Memory {
  fn clear(edit self, frame: Frame) { @overwrite(frame, []) }

  fn transfer(edit self, from: Frame, to: Frame) -> Bool {
    if not @scrub(from) { return false }
    @overwrite(to, @words_of(from))
    true
  }

  fn load(edit self, page: Page, to: Frame) -> Bool {
    if @is_store_down { return false }
    words = @store.get(page) else return false
    @overwrite(to, copy words)
    true
  }

  fn save(edit self, page: Page, from: Frame) -> Bool {
    if @is_store_down or not @scrub(from) { return false }
    @store[page] = @words_of(from)
    true
  }
}

// Reports the errors in some consecutive words of one frame, and returns whether all can be read.
fn Dram.check(edit self, start: Int, words: Int) -> Bool {
  defects = @defects_in_frame_of(@cell_at(start))
  has_flips = @flips.has(@geometry.frame_of(start))
  if defects.is_empty() and not has_flips { return true }

  var is_readable = true
  for address in start..start + words * word_bytes by word_bytes {
    cell = @cell_at(address)
    var worst = if has_flips { @flip_at(address) } else { none }
    if worst == :corrected { @cure(address) }
    for defect in defects {
      if defect.site.has(cell) and worst != :uncorrectable { worst = defect.severity }
    }

    severity = worst else continue
    @reports.push_back(Report { address, severity, at: @now })
    if severity is :uncorrectable { is_readable = false }
  }

  is_readable
}

fn Dram.defects_in_frame_of(self, cell: Cell) -> List<Defect> {
  var found = List<Defect>()
  for site in [Site.cell(cell), :line(cell.whole_row()), :line(cell.whole_column())] {
    filed = @defects_like(site)
    if filed.is_empty() { continue }
    if @first_frame(site) is some(frame) and filed.get(frame) is some(defects) {
      found.extend(defects)
    }
  }

  found
}

fn Dram.defects_like(self, site: Site) -> edit Map<Frame, List<Defect>> {
  match site {
    :cell(_) => @bad_cells
    :line(:row(_)) => @bad_rows
    :line(:column(_)) => @bad_columns
  }
}

// Returns none if the site is outside the memory.
fn Dram.first_frame(self, site: Site) -> Frame? {
  first = match site {
    :cell(cell) => cell
    :line(:row(line)) => Cell { bank: line.bank, row: line.row, column: 0 }
    :line(:column(line)) => Cell { bank: line.bank, row: 0, column: line.column }
  }

  @geometry.frame_of(try @geometry.encode(first))
}

fn Dram.cell_at(self, address: Int) -> Cell {
  @geometry.decode(address) else panic("address {address} is outside the memory")
}

fn Dram.flip_at(self, address: Int) -> Severity? {
  (try @flips.get(@geometry.frame_of(address))).get(@word_index(address))
}

fn Dram.cure(edit self, address: Int) {
  frame = @geometry.frame_of(address)
  index = @word_index(address)
  edit flips = @flips.get(frame) else return
  _ = flips.swap_remove(index)
  if flips.is_empty() { _ = @flips.swap_remove(frame) }
}

// In these two, an empty list stands for a frame of zeros.
fn Dram.words_of(self, frame: Frame) -> List<u64> { @contents.get(frame) else [] }

fn Dram.overwrite(edit self, frame: Frame, take words: List<u64>) {
  _ = @flips.swap_remove(frame)
  if words.is_empty() { _ = @contents.swap_remove(frame) } else { @contents[frame] = words }
}

fn Dram.word_index(self, address: Int) -> Int { address % @geometry.page_bytes() / word_bytes }

fn Site.has(self, cell: Cell) -> Bool {
  match self {
    :cell(own) => own == cell
    :line(line) => line.has(cell)
  }
}
