// Checks that damage in frames that a call doesn't use doesn't slow the simulated memory. It exits
// with 1 if it does.
import ../geometry { Cell, Frame, Geometry, Shape }
import ../machine { Machine }
import ../memory { Page }

fn main() -> u8 {
  passed = [
    is_about_as_fast("a patrol with 500 bad cells", with_bad_cells(1), with_bad_cells(500), patrol),
    is_about_as_fast("mapping with 10,000 flips", with_flips(1), with_flips(10_000), map_half),
  ]

  var machine = with_bad_cells(500)
  patrol(edit machine)
  if machine.take_outcomes().size != 500 or machine.layer.retired_count() != 0 {
    Log.line("a patrol with 500 bad cells should give 500 reports, and retire nothing")
    return 1
  }

  if passed.has(false) { 1 } else { 0 }
}

fn one_gib() -> Machine {
  Machine(Geometry(Shape { banks: 16, rows: 8192, columns: 1024 }), budget: 1000)
}

fn with_bad_cells(count: Int) -> Machine {
  var machine = one_gib()
  for i in 0..count {
    machine.dram.damage(:cell(Cell { bank: 0, row: u32(i), column: u16(i) }), :corrected)
  }

  machine
}

fn with_flips(count: Int) -> Machine {
  var machine = one_gib()
  for i in 1..=count { machine.dram.flip((1 << 30) - i * 4096, :corrected) }
  machine
}

fn patrol(edit machine: Machine) {
  for n in 0..machine.dram.geometry.frame_count() {
    frame = Frame(u32(n))
    if not machine.layer.is_retired(frame) { machine.scrub(frame) }
  }
}

fn map_half(edit machine: Machine) {
  for n in 0..131_072 { machine.map(1, Page(u32(n))) }
}

// A busy computer can slow any one run, so this takes turns, and compares the best times.
fn is_about_as_fast<E>(
  name: Str,
  little_damage: Machine,
  much_damage: Machine,
  work: fn(edit Machine) fails E,
) -> Bool fails E {
  var usual = 1h, damaged = 1h
  for _ in 0..5 {
    usual = min(usual, time_taken(copy little_damage, work))
    damaged = min(damaged, time_taken(copy much_damage, work))
  }

  passed = damaged <= usual * 3 + 20ms
  Console.print("{name}: {damaged}, against {usual}{if passed { "" } else { ", is too slow" }}")
  passed
}

fn time_taken<E>(take machine: Machine, work: fn(edit Machine) fails E) -> Duration fails E {
  start = Clock.monotonic()
  work(edit machine)
  Clock.monotonic() - start
}
