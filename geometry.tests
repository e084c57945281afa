const dimm = Shape { banks: 16, rows: 65_536, columns: 1024 }

test "an address is split into a bank, a row and a column" {
  geometry = Geometry(dimm)
  expect geometry.total_bytes() == 8 << 30 and geometry.frame_count() == 1 << 21
  expect geometry.decode(7) == Cell { bank: 0, row: 0, column: 0 }
  expect geometry.decode(8) == Cell { bank: 0, row: 0, column: 1 }
  expect geometry.decode(64) == Cell { bank: 1, row: 0, column: 0 }
  expect geometry.decode(16 * 64) == Cell { bank: 0, row: 0, column: 8 }
  expect geometry.decode(5 << 17) == Cell { bank: 0, row: 5, column: 0 }
  expect geometry.decode((8 << 30) - 1) == Cell { bank: 15, row: 65_535, column: 1023 }
  expect Geometry(Shape { ..dimm, hashes_banks: true }).decode((5 << 17) + 64)?.bank == 4
}

test "what's outside the memory has no cell, address or frames" {
  geometry = Geometry(dimm)
  expect geometry.decode(each(-1, 8 << 30, Int.min_value(), Int.max_value())) is none
  expect geometry.encode(Cell { bank: 16, row: 0, column: 0 }) is none
  expect geometry.encode(Cell { bank: 0, row: 65_536, column: 0 }) is none
  expect geometry.encode(Cell { bank: 0, row: 0, column: 1024 }) is none
  expect geometry.frames_on(:row(Row { bank: 16, row: 0 })).is_empty()
}

test "a bad shape is refused, and says which number is wrong" {
  expect Geometry(Shape { ..dimm, banks: each(0, -4, 3, 1 << 17) }) fails :banks
  expect Geometry(Shape { ..dimm, rows: 1 << 33 }) fails :rows
  expect Geometry(Shape { ..dimm, columns: 1000 }) fails :columns
  expect Geometry(Shape { ..dimm, burst: 2048 }) fails :burst
  expect Geometry(Shape { ..dimm, page_bytes: each(4, 16 << 30) }) fails :page_bytes
  expect Geometry(Shape { ..dimm, rows: 1 << 28 }) fails :too_large
  expect Geometry(Shape { banks: 1 << 16, rows: 1 << 32, columns: 1 << 16 }) fails :too_large
}

test "the largest memory's last cell is decoded" {
  geometry =
    Geometry(Shape { banks: 1 << 16, rows: 1 << 32, columns: 1 << 11, page_bytes: 1 << 30 })
  last = Cell { bank: 0xffff, row: 0xffff_ffff, column: 2047 }
  expect geometry.decode((1 << 62) - 1) == last and geometry.encode(last) == (1 << 62) - 8
  expect geometry.frame_of((1 << 62) - 1) == Frame(0xffff_ffff)
}

// Lists the cells in order of address, by walking the layout instead of shifting bits.
fn cells_in_order(shape: Shape) -> List<Cell> {
  var cells = List<Cell>()
  for row in 0..shape.rows {
    for first in 0..shape.columns by shape.burst {
      for turn in 0..shape.banks {
        bank = if shape.hashes_banks { turn ^ (row % shape.banks) } else { turn }
        for column in first..first + shape.burst {
          cells.push(Cell { bank: u16(bank), row: u32(row), column: u16(column) })
        }
      }
    }
  }

  cells
}

test "every small memory agrees with a walk through its cells" {
  shape = Shape {
    banks: each(1, 4),
    rows: each(2, 8),
    columns: 16,
    burst: each(1, 4, 16),
    page_bytes: each(8, 16, 64, 128, 256, 1024),
    hashes_banks: each(false, true),
  }

  cells = cells_in_order(shape)
  if shape.page_bytes > cells.size * 8 {
    expect Geometry(shape) fails :page_bytes
    return
  }

  geometry = Geometry(shape)
  var frames = Map<Line, List<Frame>>()
  for word, cell in cells {
    expect geometry.decode(word * 8 + word % 8) == cell and geometry.encode(cell) == word * 8
    for line in [cell.whole_row(), cell.whole_column()] {
      frames.get_or_insert(line, []).push_unique(Frame(u32(word * 8 / shape.page_bytes)))
    }
  }

  for line, expected in frames {
    expect geometry.frames_on(line) == expected
    expect cells.count(cell => line.has(cell)) == if line is :row(_) { 16 } else { shape.rows }
  }
}
