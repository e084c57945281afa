import ./geometry { Row, Shape }

// Each frame is one row of 8 words.
fn small() -> Dram {
  Dram(Geometry(Shape { banks: 1, rows: 4, columns: 8, page_bytes: 64 }))
}

test "a flip that's corrected is reported once" {
  var dram = small()
  dram.now = 5s
  dram.write(72, 9)
  dram.flip(75, :corrected)
  expect dram.read(72) == 9 and dram.read(72) == 9 and dram.read(80) == 0
  expect dram.next_report() == Report { address: 72, severity: :corrected, at: 5s }
  expect dram.next_report() is none
}

test "an uncorrectable flip lasts until the word is written" {
  var dram = small()
  dram.flip(72, :uncorrectable)
  dram.flip(72, :corrected)
  expect dram.read(72) is none and dram.read(72) is none
  if each(true, false) {
    dram.write(72, 0)
  } else {
    with Memory = edit dram { Memory.clear(1) }
  }

  expect dram.read(72) == 0 and dram.reports.size == 2
}

test "each word of a damaged line is reported, even after a write" {
  var dram = small()
  dram.damage(:line(:row(Row { bank: 0, row: 2 })), :corrected)
  dram.write(128, 1)
  expect dram.scrub(1) and dram.reports.size == 0
  expect dram.scrub(2) and dram.reports.size == 8
}

test "a frame can be copied, saved and loaded, unless it's unreadable" with Memory = small() {
  Memory.write(8, 42)
  expect not Memory.load(7, 2)
  expect Memory.transfer(0, 1) and Memory.save(7, 1) and Memory.load(7, 2)
  expect Memory.read(136) == 42

  Memory.damage(:cell(Cell { bank: 0, row: 0, column: 5 }), :uncorrectable)
  expect not Memory.transfer(0, 3) and not Memory.save(7, 0)
  Memory.is_store_down = true
  expect not Memory.save(7, 1) and not Memory.load(7, 2)
}
