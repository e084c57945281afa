import ./geometry { Cell, Shape }
import ./machine { Machine }

// There are 256 frames, with row r in frames 2r and 2r + 1. Task 1 has the first `count` pages, and
// page n is in frame n.
fn mapped(budget: Int, count: Int) -> Machine {
  var machine = Machine(Geometry(Shape { banks: 2, rows: 128, columns: 512 }), budget)
  for n in 0..count { machine.map(1, Page(u32(n))) }
  machine
}

// Hands the layer a corrected error directly, so that the memory itself is unharmed.
fn Machine.err(edit self, row: u32, column: u16) {
  address = @dram.geometry.encode(Cell { bank: 0, row, column }) else panic("it's in the memory")
  _ = with Memory = edit @dram {
    @layer.report(Report { address, severity: :corrected, at: 0s })
  }
}

fn Machine.fail_row(edit self, row: u32) {
  for column in [u16(0), 1, 2] { @err(row, column) }
}

fn Machine.at_risk(self) -> List<Page> { @layer.pages_at_risk().map(risk => risk.page) }

test "the list follows writes, saves, shares and unmaps" {
  var machine = mapped(budget: 0, count: 6)
  machine.err(row: 2, column: 9)
  expect machine.at_risk().is_empty()
  machine.err(row: 2, column: 9)
  machine.fail_row(0)
  expect machine.at_risk() == [Page(0), 1, 4]

  for page in [Page(4), 3, 1] { machine.write(1, page, 0, 42) }
  expect machine.at_risk() == [Page(1), 4, 0]

  machine.save(1, 1)
  for other in [Task(3), 2] { machine.layer.share(1, 4, other) }
  machine.layer.unmap(1, 0)
  expect machine.layer.pages_at_risk() == [
    PageAtRisk { page: 4, frame: 4, owners: [1, 2, 3], has_clean_copy: false },
    PageAtRisk { page: 1, frame: 1, owners: [1], has_clean_copy: true },
  ]
}

test "a page that's mapped or reloaded into a faulty frame is listed" {
  var machine = mapped(budget: 0, count: 254)
  machine.fail_row(127)
  expect machine.at_risk().is_empty()
  machine.map(2, 254)
  machine.dram.flip(0, :uncorrectable)
  machine.scrub(0)
  expect machine.at_risk() == [Page(0), 254]
}
