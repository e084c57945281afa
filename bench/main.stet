// Times the layer on a full 8 GiB memory. The memory does nothing, so the times are the layer's
// own.
import random
import ../geometry { Cell, Frame, Geometry, Shape }
import ../memory { Memory, Page, Report }
import ../outcome { Outcome }
import ../retire { Layer, Task }

const budget = 100_000
const rounds = 5_000_000

type Idle {}

Idle is Memory {
  fn clear(self, _frame: Frame) {}
  fn transfer(self, _from: Frame, _to: Frame) -> Bool { true }
  fn load(self, _page: Page, _to: Frame) -> Bool { true }
  fn save(self, _page: Page, _from: Frame) -> Bool { true }
}

fn main() {
  geometry = Geometry(Shape { banks: 16, rows: 65_536, columns: 1024, hashes_banks: true })
  var layer = Layer(geometry, budget), rng = random.new(1)
  pages = layer.available_frames()
  with Memory = Idle {} {
    timed("map", pages, n => {
      layer.map(owner(n), Page(u32(n)))
      1
    })

    timed("touch, in order", pages, n => Int(layer.touch(owner(n), Page(u32(n)), :write)))
    timed("touch, at random", rounds, _ => {
      n = rng.below(pages)
      Int(layer.touch(owner(n), Page(u32(n)), :read))
    })

    // These are over a day apart, so that none of them form a line by chance.
    timed("report, scattered", rounds / 5, n => {
      address = rng.below(geometry.total_bytes())
      layer.report(Report { address, severity: :corrected, at: n * 25h }).retired.size
    })

    timed("report, one stuck cell", rounds, _ => corrected(edit layer, geometry, 9, 9).retired.size)
    timed("condemn a column", 1, _ => {
      for row in [100, 200] { _ = corrected(edit layer, geometry, row, 500) }
      corrected(edit layer, geometry, 300, 500).moved.size
    })

    timed("report, condemned column", rounds, n => {
      corrected(edit layer, geometry, n % 65_536, 500).retired.size
    })

    timed("end a task", 1, _ => {
      layer.end_task(0)
      layer.available_frames()
    })

    time_rescues(geometry)
    time_restarts(geometry)
  }
}

// With no budget, a condemned column leaves all of its pages at risk. Only the last few are
// written, so those that go first are the farthest to find.
fn time_rescues(geometry: Geometry) {
  var layer = Layer(geometry, budget: 0)
  pages = layer.available_frames() - budget
  for n in 0..pages {
    layer.map(owner(n), Page(u32(n)))
    if n >= pages - 1000 { _ = layer.touch(owner(n), Page(u32(n)), :write) }
  }

  for row in [100, 200, 300] { _ = corrected(edit layer, geometry, row, 500) }
  timed("list the pages at risk", 1, _ => layer.pages_at_risk().size)
  timed("rescue 64 pages, at first", 1, _ => layer.rescue(64).moved.size)
  timed("rescue 64 pages", 500, _ => layer.rescue(64).moved.size)
  timed("rescue all the rest", 1, _ => layer.rescue(pages).moved.size)
  timed("rescue, nothing to do", rounds, _ => layer.rescue(64).moved.size)
  layer.raise_budget(budget)
  timed("rescue 64 free frames", 1000, _ => layer.rescue(64).retired.size)
}

// Half of the frames are written and then destroyed, and their pages are restarted in the others.
fn time_restarts(geometry: Geometry) {
  var layer = Layer(geometry, budget: 0)
  pages = layer.available_frames() / 2
  for n in 0..pages {
    layer.map(owner(n), Page(u32(n)), :stored)
    address = geometry.start_of(layer.touch(owner(n), Page(u32(n)), :write))
    _ = layer.report(Report { address, severity: :uncorrectable, at: n * 25h })
  }

  timed("restart", pages, n => {
    layer.restart(owner(n), Page(u32(n)), :stored)
    1
  })
}

fn owner(page: Int) -> Task { Task(u32(page % 64)) }

fn corrected(edit layer: Layer, geometry: Geometry, row: Int, column: Int) -> Outcome {
  cell = Cell { bank: 3, row: u32(row), column: u16(column) }
  address = geometry.encode(cell) else panic("the cell is in the memory")
  layer.report(Report { address, severity: :corrected, at: 0s })
}

// The results are added up and printed, so that the work can't be optimized away.
fn timed<E>(name: Str, count: Int, step: fn(Int) -> Int fails E) fails E {
  start = Clock.monotonic()
  var total = 0
  for n in 0..count { total += step(n) }
  each = (Clock.monotonic() - start).micros() * 1000 / count
  Console.print("{name.pad_end(26)}{each.with_commas().pad_start(12)} ns  (total {total})")
}
