// Checks that damage in frames that a call doesn't use doesn't slow the simulated memory. It exits
// with 1 if it does, which fails test/speed.sh.

import ../contents { Contents }
import ../geometry { Cell, Column, Frame, Geometry, Row, Shape }
import ../machine { Machine }
import ../memory { Memory, Page }
import ../simulated { Dram }

const one_gib = Shape { banks: 16, rows: 8192, columns: 1024 }

fn main() -> u8 {
  var passed: List<Bool> = [
    stays_fast("patrol, cells", 500, count => time_taken(with_bad_cells(count), patrol)),
    stays_fast("map, flips", 10_000, count => time_taken(with_flips(count), map_half)),
  ]

  for call in Call.all {
    for kind in Damage.all {
      name = "{call.name}, {kind.name}"
      passed.push(
        stays_fast(name, 10_000, count => time_calls(damaged_elsewhere(kind, count), call))
      )
    }
  }

  var machine = with_bad_cells(500)
  patrol(edit machine)
  if machine.take_outcomes().size != 500 or machine.layer.retired_count() != 0 {
    Log.line("a patrol with 500 bad cells should give 500 reports, and retire nothing")
    return 1
  }

  if passed.has(false) { 1 } else { 0 }
}

fn with_bad_cells(count: Int) -> Machine {
  var machine = Machine(Geometry(one_gib), budget: 1000)
  for i in 0..count {
    machine.dram.damage(:cell(Cell { bank: 0, row: u32(i), column: u16(i) }), :corrected)
  }

  machine
}

fn with_flips(count: Int) -> Machine {
  var machine = Machine(Geometry(one_gib), budget: 1000)
  for i in 1..=count { machine.dram.flip((1 << 30) - i * 4096, :corrected) }
  machine
}

fn patrol(edit machine: Machine) {
  for n in 0..machine.dram.geometry.frame_count() {
    frame = Frame(u32(n))
    if not machine.layer.is_retired(frame) { machine.scrub(frame) }
  }
}

fn map_half(edit machine: Machine) {
  for n in 0..131_072 { machine.map(1, Page(u32(n))) }
}

fn time_taken<E>(take machine: Machine, work: fn(edit Machine) fails E) -> Duration fails E {
  start = Clock.monotonic()
  work(edit machine)
  Clock.monotonic() - start
}

type Damage = cells | rows | columns | flips
type Call = read | write | scrub | clear | transfer | save | load

// Frames 0 and 1 hold the first 64 columns of each bank's row 0. All of this damage misses them,
// though the cells are on their rows.
fn damaged_elsewhere(kind: Damage, count: Int) -> Dram {
  var dram = Dram(Geometry(one_gib))
  for i in 0..count {
    bank = u16(i % 16)
    n = u16(64 + i / 16)
    match kind {
      :cells => dram.damage(:cell(Cell { bank, row: 0, column: n }), :corrected)
      :rows => dram.damage(:line(:row(Row { bank, row: n })), :corrected)
      :columns => dram.damage(:line(:column(Column { bank, column: n })), :corrected)
      :flips => dram.flip((2 + i) * 4096, :corrected)
    }
  }

  dram
}

// Estimates the time for 200,000 calls from those that fit in 5 ms, so that slow ones end too.
fn time_calls(take dram: Dram, call: Call) -> Duration {
  // retire.stet claims that a program only calls the Memory port through Contents, so a direct call
  // doesn't compile here. Contents adds nothing to the time, since its notes are only for proofs.
  var contents = Contents()
  _ = with Memory = edit dram { contents.save(0, 0) }
  start = Clock.monotonic()
  var count = 0
  while count == 0 or Clock.monotonic() - start < 5ms {
    match call {
      :read => _ = dram.read(0)
      :write => dram.write(0, 42)
      :scrub => _ = dram.scrub(0)
      :clear => with Memory = edit dram { contents.clear(0) }
      :transfer => _ = with Memory = edit dram { contents.transfer(0, 1) }
      :save => _ = with Memory = edit dram { contents.save(0, 0) }
      :load => _ = with Memory = edit dram { contents.load(0, 1) }
    }

    count += 1
  }

  (Clock.monotonic() - start) * 200_000 / count
}

// Compares the time with `count` faults to the time with one. A busy computer can slow any one run,
// so it takes turns, and keeps the best of each.
fn stays_fast<E>(name: Str, count: Int, time_with: fn(Int) -> Duration fails E) -> Bool fails E {
  var one = 1h, many = 1h
  for _ in 0..5 {
    one = min(one, time_with(1))
    many = min(many, time_with(count))
  }

  passed = many <= one * 3 + 20ms
  verdict = if passed { "" } else { ", which is too slow" }
  Console.print("{name}: {one} with one, and {many} with {count}{verdict}")
  passed
}
