// A layer on top of simulated memory, in which tasks read and write words.

pub module

import ./geometry { Frame, Geometry }
import ./memory { Memory, Page, Report }
import ./outcome { Outcome, Rescue }
import ./retire { Access, BadSetting, Fault, Layer, NegativeLimit, Source, Task, Thresholds }
import ./simulated { Dram }

// The layer's calls that need no memory, such as `share` and `unmap`, are made on `layer` itself.
// Reading `dram` itself can leave reports in its queue, so each call here acts on those before it
// uses a frame.
pub type Machine { pub layer: Layer, pub dram: Dram, outcomes: List<Outcome> = [] }

pub fn Machine.new(
  geometry: Geometry,
  budget: Int,
  thresholds: Thresholds = Thresholds {},
) -> Machine fails BadSetting {
  Machine { layer: Layer(geometry, budget, thresholds), dram: Dram(geometry) }
}

pub fn Machine.map(edit self, task: Task, page: Page, source: Source = :zeros) fails Fault {
  @deliver_reports()
  with Memory = edit @dram { @layer.map(task, page, source) }
}

pub fn Machine.restart(edit self, task: Task, page: Page, source: Source) fails Fault {
  @deliver_reports()
  with Memory = edit @dram { @layer.restart(task, page, source) }
}

// Damage that a save finds is dealt with as it is in a read.
pub fn Machine.save(edit self, task: Task, page: Page) fails Fault {
  // It only tries again if a frame was retired, so this ends.
  loop {
    frame = @touch(task, page, :read)
    with Memory = edit @dram { @layer.save(task, page) } catch e {
      @deliver_reports()
      if @layer.is_retired(frame) { continue }
      fail e
    }

    @deliver_reports()
    return
  }
}

// Returns the word that holds the byte at this offset in the page.
pub fn Machine.read(edit self, task: Task, page: Page, offset: Int = 0) -> u64 fails Fault {
  // Each try that fails retires a frame, so this ends.
  loop {
    address = @address(task, page, offset, :read)
    word = @dram.read(address)
    @deliver_reports()
    if word is some(value) { return value }
  }
}

pub fn Machine.write(edit self, task: Task, page: Page, offset: Int, value: u64) fails Fault {
  address = @address(task, page, offset, :write)
  @dram.write(address, value)
}

// Reads a whole frame, whoever has it, and acts on the errors that turn up.
pub fn Machine.scrub(edit self, frame: Frame) {
  _ = @dram.scrub(frame)
  @deliver_reports()
}

// Copying a page can turn up errors that put others at risk, so those are counted too. What their
// reports did is in `take_outcomes`.
pub fn Machine.rescue(edit self, limit: Int) -> Rescue fails NegativeLimit {
  @deliver_reports()
  var rescue = with Memory = edit @dram { @layer.rescue(limit) }
  @deliver_reports()
  rescue.still_at_risk = @layer.at_risk_count()
  rescue
}

// Returns the outcome of each report since the last call, oldest first.
pub fn Machine.take_outcomes(edit self) -> List<Outcome> { replace(edit @outcomes, []) }

// Acting on a report may copy a page, and so queue more.
fn Machine.deliver_reports(edit self) {
  while @dram.next_report() is some(oldest) {
    var reports: List<Report> = [oldest]
    while @dram.next_report() is some(report) { reports.push(report) }
    @deliver(reports)
  }
}

fn Machine.deliver(edit self, reports: [Report]) {
  // Otherwise one report could move a page into a frame that a later one writes off.
  for report in reports {
    if report.severity is :uncorrectable { @layer.avoid(@dram.geometry.frame_of(report.address)) }
  }

  for report in reports {
    outcome = with Memory = edit @dram { @layer.report(report) } catch e {
      panic("the layer and the memory have different geometries: {e}")
    }

    @outcomes.push(outcome)
  }
}

fn Machine.address(edit self, task: Task, page: Page, offset: Int, access: Access) -> Int {
  require 0 <= offset < @dram.geometry.page_bytes()

  frame = @touch(task, page, access)
  @dram.geometry.start_of(frame) + offset
}

fn Machine.touch(edit self, task: Task, page: Page, access: Access) -> Frame fails Fault {
  @deliver_reports()
  with Memory = edit @dram { @layer.touch(task, page, access) }
}
