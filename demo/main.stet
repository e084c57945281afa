// A bad day for the computer that steers an airport's baggage. It has 256 frames, of which it may
// retire 16.
import ../geometry { Geometry, Row, Shape }
import ../machine { Machine }
import ../memory { Page }
import ../retire { Task }

const scanner: Task = 1
const router: Task = 2
const display: Task = 3

// They're mapped in this order, so each starts in the frame with its own number.
const belt_map: Page = 0
const bags_in_transit: Page = 1
const departures: Page = 2

fn main() {
  geometry = Geometry(Shape { banks: 2, rows: 128, columns: 512 })
  var machine = Machine(geometry, budget: 16)
  machine.map(router, belt_map)
  machine.write(router, belt_map, 0, 12)
  machine.save(router, belt_map)
  machine.map(scanner, bags_in_transit)
  machine.layer.share(scanner, bags_in_transit, router)
  machine.write(scanner, bags_in_transit, 0, 4071)
  machine.map(display, departures)
  machine.write(display, departures, 0, 815)

  Console.print("A cosmic ray flips one bit.")
  machine.dram.flip(geometry.start_of(1), :corrected)
  show_read(edit machine, scanner, bags_in_transit)

  Console.print("\nA row starts to fail, and the patrol comes across it.")
  machine.dram.damage(:line(:row(Row { bank: 1, row: 1 })), :corrected)
  machine.scrub(3)
  show_outcomes(edit machine)
  show_read(edit machine, display, departures)

  Console.print("\nThe belt map is damaged, but it has a clean copy.")
  machine.dram.flip(geometry.start_of(0), :uncorrectable)
  show_read(edit machine, router, belt_map)

  Console.print("\nThe list of bags is damaged, and it has none.")
  machine.dram.flip(geometry.start_of(1), :uncorrectable)
  show_read(edit machine, scanner, bags_in_transit)
  show_read(edit machine, router, bags_in_transit)
  show_read(edit machine, display, departures)

  Console.print("\n{machine.layer.retired_count()} frames are retired.")
}

fn show_read(edit machine: Machine, task: Task, page: Page) {
  answer = "reads {machine.read(task, page)} from page {page}" catch fault {
    "faults on page {page}: {fault}"
  }

  show_outcomes(edit machine)
  Console.print("task {task} {answer}")
}

// A failing line reports each of its words, so those that come after its diagnosis are only
// counted.
fn show_outcomes(edit machine: Machine) {
  var echoes = 0
  for outcome in machine.take_outcomes() {
    if outcome.diagnosis is :known_line and outcome.retired.is_empty() {
      echoes += 1
    } else {
      Console.print("{outcome}")
    }
  }

  if echoes > 0 { Console.print("{echoes} more reports come from that line") }
}
