// How the tests set up a machine, give it errors and look at it. Cells and lines are in bank 0.

import ./geometry { Cell, Column, Frame, Geometry, Line, Row, Shape }
import ./machine { Machine }
import ./memory { Memory, Page, Report, Severity }
import ./outcome { Move, Outcome }

// There are 32 frames. Row r of either bank is in frames 4r to 4r + 3, and column c is in every
// fourth frame from c / 4.
pub const small = Shape { banks: 2, rows: 8, columns: 16, burst: 4, page_bytes: 64 }

// There are 256 frames, with row r in frames 2r and 2r + 1.
pub const large = Shape { banks: 2, rows: 128, columns: 512 }

// What each page's first word is written with. A `numbered` page n has 100 + n.
pub type Fill = unwritten | with_42 | numbered

// Task 1 has the first `pages` pages, and page n is in frame n.
pub fn new_machine(shape: Shape, budget: Int, pages: Int = 0, fill: Fill = :with_42) -> Machine {
  var machine = Machine(Geometry(shape), budget)
  for n in 0..pages {
    page = Page(u32(n))
    machine.map(1, page)
    match fill {
      :unwritten => {}
      :with_42 => machine.write(1, page, 0, 42)
      :numbered => machine.write(1, page, 0, u64(100 + n))
    }
  }

  machine
}

pub fn row(n: u32) -> Line { :row(Row { bank: 0, row: n }) }
pub fn column(n: u16) -> Line { :column(Column { bank: 0, column: n }) }

pub fn address_of(machine: Machine, row: u32, column: u16) -> Int {
  machine.dram.geometry.encode(Cell { bank: 0, row, column }) else panic("it's in the memory")
}

pub fn frame_holding(machine: Machine, page: Page) -> Frame {
  machine.layer.frame_of(page) else panic("the page is in a frame")
}

// Each `report_` helper hands the layer its reports directly, so the memory itself is unharmed.
pub fn report_error(edit machine: Machine, address: Int, severity: Severity) -> Outcome {
  with Memory = edit machine.dram { machine.layer.report(Report { address, severity, at: 0s }) }
}

// Returns the last outcome. The others mustn't retire anything.
pub fn report_corrected(edit machine: Machine, addresses: [Int]) -> Outcome {
  for address in addresses[..addresses.size - 1] {
    expect report_error(edit machine, address, :corrected).retired.is_empty()
  }

  report_error(edit machine, addresses[addresses.size - 1], :corrected)
}

pub fn report_corrected_at(edit machine: Machine, row: u32, column: u16) {
  _ = report_error(edit machine, address_of(machine, row, column), :corrected)
}

pub fn report_failing_row(edit machine: Machine, row: u32) {
  for n in [u16(0), 1, 2] { report_corrected_at(edit machine, row, n) }
}

pub fn report_unreadable(edit machine: Machine, page: Page) -> Outcome {
  address = machine.dram.geometry.start_of(frame_holding(machine, page))
  report_error(edit machine, address, :uncorrectable)
}

// Each `flip_` helper really upsets the memory. This one makes a word unreadable, and leaves the
// report in the memory's queue.
pub fn flip_and_queue(edit machine: Machine, frame: Frame, offset: Int = 0) {
  machine.dram.flip(machine.dram.geometry.start_of(frame) + offset, :uncorrectable)
  _ = machine.dram.scrub(frame)
}

// This one makes a word unreadable, and has the machine hand over the report at once.
pub fn flip_and_scrub(edit machine: Machine, frame: Frame, offset: Int = 0) {
  machine.dram.flip(machine.dram.geometry.start_of(frame) + offset, :uncorrectable)
  machine.scrub(frame)
}

// Gives a cell a corrected error, scrubs its frame, and returns the outcome.
pub fn flip_corrected_at(edit machine: Machine, row: u32, column: u16) -> Outcome {
  address = address_of(machine, row, column)
  machine.dram.flip(address, :corrected)
  machine.scrub(machine.dram.geometry.frame_of(address))
  [outcome] = machine.take_outcomes() else panic("one report")
  outcome
}

// Scrubs each frame that isn't retired, in order.
pub fn patrol(edit machine: Machine) -> List<Outcome> {
  for frame in all_frames(machine) {
    if not machine.layer.is_retired(frame) { machine.scrub(frame) }
  }

  machine.take_outcomes()
}

fn all_frames(machine: Machine) -> List<Frame> {
  List.filled_by(machine.dram.geometry.frame_count(), n => Frame(u32(n)))
}

pub fn retired_frames(machine: Machine) -> List<Frame> {
  all_frames(machine).filter(frame => machine.layer.is_retired(frame))
}

pub fn at_risk(machine: Machine) -> List<Page> {
  machine.layer.pages_at_risk().map(risk => risk.page)
}

pub fn pages_of(moves: [Move]) -> List<Page> { moves.map(move => move.page) }
