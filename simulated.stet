// Simulated error-correcting memory, which can be given faults and reports the errors that reads
// run into.

pub module

import ./geometry { Cell, Frame, Geometry, Line, word_bytes }
import ./memory { Memory, Page, Report, Severity }

pub type Site = cell(Cell) | line(Line)

data Defect { site: Site, severity: Severity }

pub type Dram {
  pub readonly geometry: Geometry,
  // A frame that isn't here is all zeros, so a large memory costs only what's been written.
  contents: Map<Frame, List<u64>> = Map(),
  defects: List<Defect> = [],
  // The key is the address of a word's first byte.
  flips: Map<Int, Severity> = Map(),
  store: Map<Page, List<u64>> = Map(),
  reports: Deque<Report> = Deque(),
  // The time that's put on reports.
  pub now: Duration = 0s,
  pub is_store_down: Bool = false,
}

pub fn Dram.new(geometry: Geometry) -> Dram { Dram { geometry } }

// Breaks a cell or a line for good, so that each read of it has an error.
pub fn Dram.damage(edit self, site: Site, severity: Severity) {
  @defects.push(Defect { site, severity })
}

// Upsets one word, as a cosmic ray would. It's cured by a write, or by a read that corrects it.
pub fn Dram.flip(edit self, address: Int, severity: Severity) {
  require 0 <= address < @geometry.total_bytes()

  word = address.round_down(word_bytes)
  if @flips.get(word) != :uncorrectable { @flips[word] = severity }
}

// Returns the word that holds this address, or none if it has an uncorrectable error.
pub fn Dram.read(edit self, address: Int) -> u64? {
  if not @check(address) { return none }
  words = @contents.get(@geometry.frame_of(address)) else return 0
  words[@word_index(address)]
}

pub fn Dram.write(edit self, address: Int, value: u64) {
  _ = @flips.swap_remove(address.round_down(word_bytes))
  size = @geometry.page_bytes() / word_bytes
  index = @word_index(address)
  edit words = @contents.get_or_insert_by(@geometry.frame_of(address), () => List.filled(size, 0))
  words[index] = value
}

// Reads every word of a frame, as a patrol would, and returns false if any is unreadable.
pub fn Dram.scrub(edit self, frame: Frame) -> Bool {
  start = @geometry.start_of(frame)
  var is_readable = true
  for address in start..start + @geometry.page_bytes() by word_bytes {
    if not @check(address) { is_readable = false }
  }

  is_readable
}

// Returns the oldest report that hasn't been collected.
pub fn Dram.next_report(edit self) -> Report? { @reports.pop_front() }

pub Dram is Memory {
  fn clear(edit self, frame: Frame) { @overwrite(frame, []) }

  fn transfer(edit self, from: Frame, to: Frame) -> Bool {
    if not @scrub(from) { return false }
    @overwrite(to, @words_of(from))
    true
  }

  fn load(edit self, page: Page, to: Frame) -> Bool {
    if @is_store_down { return false }
    words = @store.get(page) else return false
    @overwrite(to, copy words)
    true
  }

  fn save(edit self, page: Page, from: Frame) -> Bool {
    if @is_store_down or not @scrub(from) { return false }
    @store[page] = @words_of(from)
    true
  }
}

// Reports a word's error, if it has one, and returns whether the word can be read.
fn Dram.check(edit self, address: Int) -> Bool {
  cell = @geometry.decode(address) else panic("address {address} is outside the memory")
  word = address.round_down(word_bytes)
  var worst: Severity? = @flips.get(word)
  if worst == :corrected { _ = @flips.swap_remove(word) }
  for defect in @defects {
    if defect.site.has(cell) and worst != :uncorrectable { worst = defect.severity }
  }

  severity = worst else return true
  @reports.push_back(Report { address, severity, at: @now })
  severity == :corrected
}

// In these two, an empty list stands for a frame of zeros.
fn Dram.words_of(self, frame: Frame) -> List<u64> { @contents.get(frame) else [] }

fn Dram.overwrite(edit self, frame: Frame, take words: List<u64>) {
  geometry = @geometry
  @flips.retain((word, _) => geometry.frame_of(word) != frame)
  if words.is_empty() { _ = @contents.swap_remove(frame) } else { @contents[frame] = words }
}

fn Dram.word_index(self, address: Int) -> Int { address % @geometry.page_bytes() / word_bytes }

fn Site.has(self, cell: Cell) -> Bool {
  match self {
    :cell(own) => own == cell
    :line(line) => line.has(cell)
  }
}
