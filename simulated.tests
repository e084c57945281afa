import random
import ./geometry { Row, Shape }
import ./model { PlainDamage }

// Each frame is one row of 8 words.
fn four_rows() -> Dram {
  Dram(Geometry(Shape { banks: 1, rows: 4, columns: 8, page_bytes: 64 }))
}

test "a flip that's corrected is reported once" {
  var dram = four_rows()
  dram.now = 5s
  dram.write(72, 9)
  dram.flip(75, :corrected)
  expect dram.read(72) == 9 and dram.read(72) == 9 and dram.read(80) == 0
  expect dram.next_report() == Report { address: 72, severity: :corrected, at: 5s }
  expect dram.next_report() is none
}

test "an uncorrectable flip lasts until the word is written" {
  var dram = four_rows()
  dram.flip(72, :uncorrectable)
  dram.flip(72, :corrected)
  expect dram.read(72) is none and dram.read(72) is none
  if each(true, false) {
    dram.write(72, 0)
  } else {
    with Memory = edit dram { Memory.clear(1) }
  }

  expect dram.read(72) == 0 and dram.reports.size == 2
}

test "each word of a damaged line is reported, even after a write" {
  var dram = four_rows()
  dram.damage(:line(:row(Row { bank: 0, row: 2 })), :corrected)
  dram.write(128, 1)
  expect dram.scrub(1) and dram.reports.size == 0
  expect dram.scrub(2) and dram.reports.size == 8
}

test "a frame can be copied, saved and loaded, unless it's unreadable" with Memory = four_rows() {
  Memory.write(8, 42)
  expect not Memory.load(7, 2)
  expect Memory.transfer(0, 1) and Memory.save(7, 1) and Memory.load(7, 2)
  expect Memory.read(136) == 42

  Memory.damage(:cell(Cell { bank: 0, row: 0, column: 5 }), :uncorrectable)
  expect not Memory.transfer(0, 3) and not Memory.save(7, 0)
  Memory.is_store_down = true
  expect not Memory.save(7, 1) and not Memory.load(7, 2)
}

fn any_shape(edit rng: random.Rng) -> Shape {
  bank_bits = rng.below(3)
  row_bits = rng.below(4)
  column_bits = rng.below(4)
  Shape {
    banks: 1 << bank_bits,
    rows: 1 << row_bits,
    columns: 1 << column_bits,
    page_bytes: 8 << rng.below(bank_bits + row_bits + column_bits + 1),
    burst: 1 << rng.below(column_bits + 1),
    hashes_banks: rng.chance(0.5),
  }
}

// It may be just outside the memory.
fn any_site(shape: Shape, edit rng: random.Rng) -> Site {
  cell = Cell {
    bank: u16(rng.below(shape.banks + 1)),
    row: u32(rng.below(shape.rows + 1)),
    column: u16(rng.below(shape.columns + 1)),
  }

  [Site.cell(cell), :line(cell.whole_row()), :line(cell.whole_column())][rng.below(3)]
}

test "in a memory of any shape, reads find what a search of all the damage would" (seed: u32) {
  var rng = random.new(seed)
  shape = any_shape(edit rng)
  geometry = Geometry(shape)
  var dram = Dram(geometry), plain = PlainDamage { geometry }
  for _ in 0..150 {
    address = rng.below(geometry.total_bytes())
    frame = geometry.frame_of(address)
    severity = Severity.all[rng.below(2)]
    match rng.below(12) {
      0 => {
        site = any_site(shape, edit rng)
        dram.damage(site, severity)
        plain.defects.push((site, severity))
      }
      1..=3 => {
        dram.flip(address, severity)
        plain.flips.push((address, severity))
      }
      4 => {
        dram.write(address, 1)
        plain.cure(address, 8)
      }
      5 => {
        with Memory = edit dram { Memory.clear(frame) }
        plain.cure(address, shape.page_bytes)
      }
      6..=8 => expect (dram.read(address) is not none) == plain.read(address)
      else => {
        start = geometry.start_of(frame)
        readable = List.filled_by(shape.page_bytes / 8, word => plain.read(start + word * 8))
        expect dram.scrub(frame) == not readable.has(false)
      }
    }
  }

  expect dram.reports == Deque.of(plain.reports)
}
