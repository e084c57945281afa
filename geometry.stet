// Says where each address lies in the memory chips, and which frames a row or a column passes
// through.
//
// From its highest bit to its lowest, an address is:
//
//   row | high bits of the column | bank | low bits of the column | byte within the word
//
// So neighboring addresses change bank after each `burst` of columns. A frame then holds parts of
// several rows, and a row is spread over several frames.

pub module

part proofs/layout

const word_bits = 3
const max_address_bits = 62

// The error-correcting code covers this many bytes at a time, so it's the size of one cell.
pub const word_bytes = 1 << word_bits

// A page's worth of physical memory, numbered from 0.
pub type Frame = distinct u32

pub data Cell { bank: u16, row: u32, column: u16 }

pub type Line = row(Row) | column(Column)
pub data Row { bank: u16, row: u32 }
pub data Column { bank: u16, column: u16 }

Cell is Shown {
  fn text(self) -> Text { "bank {@bank}, row {@row}, column {@column}" }
}

Line is Shown {
  fn text(self) -> Text {
    match self {
      :row(line) => "row {line.row} of bank {line.bank}"
      :column(line) => "column {line.column} of bank {line.bank}"
    }
  }
}

// Each number has to be a power of two.
pub data Shape {
  // In a memory with several channels or ranks, count the banks of them all.
  banks: Int,
  rows: Int,
  columns: Int,
  page_bytes: Int = 4096,
  // How many columns in a row have consecutive addresses. The default is a 64-byte cache line.
  burst: Int = 8,
  // Whether the controller XORs the bank with the row's low bits, as many do to spread their load.
  hashes_banks: Bool = false,
}

pub type BadShape = banks | rows | columns | burst | page_bytes | too_large

BadShape is Shown {
  fn text(self) -> Text {
    match self {
      :banks => "banks has to be a power of two, up to 2^16"
      :rows => "rows has to be a power of two, up to 2^32"
      :columns => "columns has to be a power of two, up to 2^16"
      :burst => "burst has to be a power of two, up to the number of columns"
      :page_bytes => "page_bytes has to be a power of two, from 8 up to the memory's size"
      :too_large => "the memory has more than 2^32 frames or 2^62 bytes"
    }
  }
}

type Bits = Int where 0 <= it <= max_address_bits

pub type Geometry {
  bank_bits: Bits,
  row_bits: Bits,
  column_bits: Bits,
  burst_bits: Bits,
  page_bits: Bits,
  // The bits of the row that are XORed into the bank.
  hash_mask: u16,
}
  where bank_bits <= 16,
    Int(hash_mask) < 1 << bank_bits,
    row_bits <= 32,
    burst_bits <= column_bits <= 16,
    word_bits <= page_bits <= word_bits + bank_bits + row_bits + column_bits <= max_address_bits,
    word_bits + bank_bits + row_bits + column_bits - page_bits <= 32

pub fn Geometry.new(shape: Shape) -> Geometry fails BadShape {
  claim succeeds == shape.is_valid()
  claim if succeeds { result.has_shape(shape) }

  bank_bits = exponent(shape.banks, 0, 16) else fail :banks
  row_bits = exponent(shape.rows, 0, 32) else fail :rows
  column_bits = exponent(shape.columns, 0, 16) else fail :columns
  burst_bits = exponent(shape.burst, 0, column_bits) else fail :burst
  address_bits = word_bits + bank_bits + row_bits + column_bits
  if address_bits > max_address_bits { fail :too_large }
  page_bits = exponent(shape.page_bytes, word_bits, address_bits) else fail :page_bytes
  if address_bits - page_bits > 32 { fail :too_large }

  hash_mask = if shape.hashes_banks { u16((1 << bank_bits) - 1) } else { 0 }
  Geometry { bank_bits, row_bits, column_bits, burst_bits, page_bits, hash_mask }
}

// Returns e if n is 2^e, for an e from low to high.
fn exponent(n: Int, low: Bits, high: Bits) -> Bits? {
  claim (result is not none) == is_power_within(n, 1 << low, 1 << high)
  claim if result is some(e) { low <= e <= high and n == 1 << e }

  if not n.is_power_of_two() { return none }
  bits = u64(n).trailing_zeros()
  if low <= bits <= high { bits } else { none }
}

pub fn Geometry.total_bytes(self) -> Int { 1 << (@row_shift() + @row_bits) }
pub fn Geometry.page_bytes(self) -> Int { 1 << @page_bits }

pub fn Geometry.frame_count(self) -> Size {
  claim result * @page_bytes() == @total_bytes()

  1 << (@row_shift() + @row_bits - @page_bits)
}

// Returns the cell that holds a byte, or none if the address is outside the memory.
pub fn Geometry.decode(self, address: Int) -> Cell? {
  claim (result is none) == not (0 <= address < @total_bytes())
  claim if result is some(cell) { @has(cell) and @position(cell) == address / word_bytes }

  if not 0 <= address < @total_bytes() { return none }

  word = address >> word_bits
  burst = word >> @burst_bits
  row = address >> @row_shift()
  bank = low_bits(burst, @bank_bits) ^ (row & Int(@hash_mask))
  high_column = low_bits(burst >> @bank_bits, @column_bits - @burst_bits)
  column = (high_column << @burst_bits) | low_bits(word, @burst_bits)
  proof {
    split(word, @burst_bits)
    split(burst, @bank_bits)
    split(burst >> @bank_bits, @column_bits - @burst_bits)
    shift_twice(address, word_bits, @burst_bits)
    shift_twice(address, word_bits + @burst_bits, @bank_bits)
    shift_twice(address, word_bits + @burst_bits + @bank_bits, @column_bits - @burst_bits)
    join(high_column, low_bits(word, @burst_bits), @column_bits - @burst_bits, @burst_bits)
    hash(low_bits(burst, @bank_bits), row, Int(@hash_mask), @bank_bits)
  }

  Cell { bank: u16(bank), row: u32(row), column: u16(column) }
}

// Returns the address of a cell's first byte, or none if the memory has no such cell.
pub fn Geometry.encode(self, cell: Cell) -> Int? {
  claim (result is not none) == @has(cell)
  claim if result is some(address) { address == @position(cell) * word_bytes }

  bank = Int(cell.bank)
  row = Int(cell.row)
  column = Int(cell.column)
  if bank >> @bank_bits != 0 or row >> @row_bits != 0 or column >> @column_bits != 0 { return none }

  burst = ((column >> @burst_bits) << @bank_bits) | (bank ^ (row & Int(@hash_mask)))
  word = (burst << @burst_bits) | low_bits(column, @burst_bits)
  proof {
    split(column, @burst_bits)
    join(
      column >> @burst_bits,
      bank ^ (row & Int(@hash_mask)),
      @column_bits - @burst_bits,
      @bank_bits,
    )
    join(burst, low_bits(column, @burst_bits), @column_bits - @burst_bits + @bank_bits, @burst_bits)
    join(row, word << word_bits, @row_bits, @row_shift())
  }

  (row << @row_shift()) | (word << word_bits)
}

// With `decode`'s own claims, this says that cells and words match one to one.
pub proof fn Geometry.decode_undoes_encode(self, cell: Cell) {
  claim if @encode(cell) is some(address) { @decode(address) == cell }

  if @has(cell) { @fields(cell) }
  if @encode(cell) is some(address) {
    if @decode(address) is some(other) { @positions_differ(cell, other) }
  }
}

pub fn Geometry.frame_of(self, address: Int) -> Frame {
  require 0 <= address < @total_bytes()

  claim Int(result) < @frame_count()
  claim @start_of(result) <= address < @start_of(result) + @page_bytes()
  claim @decode(address) is some(cell) and @holds(result, cell)

  proof {
    shift_twice(address, word_bits, @page_bits - word_bits)
    if @decode(address) is some(cell) { @frame_is_shift(cell) }
  }

  Frame(u32(address >> @page_bits))
}

pub fn Geometry.start_of(self, frame: Frame) -> Int {
  require Int(frame) < @frame_count()

  Int(frame) << @page_bits
}

// Returns each frame that holds part of a line, once and in order. There are none if the memory has
// no such line.
pub fn Geometry.frames_on(self, line: Line) -> List<Frame> {
  claim every frame in result { Int(frame) < @frame_count() and @crosses(line, frame) }
  claim every cell: Cell {
    if @has(cell) and line.has(cell) {
      any frame in result { @holds(frame, cell) }
    }
  }

  // Cells whose numbers differ only in bits that land inside a page share a frame, so this visits
  // one cell of each frame.
  inside = @bits_inside_page(line)
  var frames = List<Frame>()
  for i in 0..1 << (@length_bits(line) - inside) {
    invariant frames.size == i and every k in 0..i {
      Int(frames[k]) < @frame_count() and @holds(frames[k], line.cell(k << inside))
    }

    proof join(i, 0, @length_bits(line) - inside, inside)
    address = @encode(line.cell(i << inside)) else return []
    proof @fields(line.cell(i << inside))
    frames.push(@frame_of(address))
  }

  prove every cell: Cell {
    if @has(cell) and line.has(cell) {
      any frame in frames { @holds(frame, cell) }
    }
  } by {
    if line is :row(_) {
      @columns_share_a_frame(cell, inside)
      prove @holds(frames[Int(cell.column) >> inside], cell)
    } else {
      @rows_share_a_frame(cell, inside)
      prove @holds(frames[Int(cell.row) >> inside], cell)
    }
  }

  frames
}

// How many bits it takes to number the cells along a line.
fn Geometry.length_bits(self, line: Line) -> Bits {
  if line is :row(_) { @column_bits } else { @row_bits }
}

// How many of those bits, from the lowest, land inside a page.
fn Geometry.bits_inside_page(self, line: Line) -> Bits {
  match line {
    :row(_) => {
      high_shift = word_bits + @burst_bits + @bank_bits
      min(@page_bits - word_bits, @burst_bits)
        + (@page_bits - high_shift).clamp(0, @column_bits - @burst_bits)
    }
    :column(_) => max(@page_bits - @row_shift(), 0)
  }
}

// Returns the cell that's this far along a line.
fn Line.cell(self, n: Int) -> Cell {
  proved require 0 <= n < 1 << if self is :row(_) { 16 } else { 32 }

  match self {
    :row(Row { bank, row }) => Cell { bank, row, column: u16(n) }
    :column(Column { bank, column }) => Cell { bank, row: u32(n), column }
  }
}

pub fn Line.has(self, cell: Cell) -> Bool {
  match self {
    :row(line) => line.bank == cell.bank and line.row == cell.row
    :column(line) => line.bank == cell.bank and line.column == cell.column
  }
}

pub fn Cell.whole_row(self) -> Line { :row(Row { bank: @bank, row: @row }) }
pub fn Cell.whole_column(self) -> Line { :column(Column { bank: @bank, column: @column }) }

fn Geometry.row_shift(self) -> Bits { word_bits + @bank_bits + @column_bits }
fn low_bits(n: Int, count: Bits) -> Int { n & ((1 << count) - 1) }

// The claims above are written in terms of these definitions, which are never compiled.

pub spec fn Shape.is_valid(self) -> Bool {
  bytes = @banks * @rows * @columns * word_bytes
  is_power_within(@banks, 1, 1 << 16)
    and is_power_within(@rows, 1, 1 << 32)
    and is_power_within(@columns, 1, 1 << 16)
    and is_power_within(@burst, 1, @columns)
    and is_power_within(@page_bytes, 8, bytes)
    and bytes <= 1 << 62
    and bytes <= @page_bytes * (1 << 32)
}

spec fn is_power_within(n: Int, low: Int, high: Int) -> Bool {
  low <= n <= min(high, 1 << 62) and n.is_power_of_two()
}

pub spec fn Geometry.banks(self) -> Int { 1 << @bank_bits }
pub spec fn Geometry.rows(self) -> Int { 1 << @row_bits }
pub spec fn Geometry.columns(self) -> Int { 1 << @column_bits }
pub spec fn Geometry.burst(self) -> Int { 1 << @burst_bits }

pub spec fn Geometry.has_shape(self, shape: Shape) -> Bool {
  @banks() == shape.banks
    and @rows() == shape.rows
    and @columns() == shape.columns
    and @burst() == shape.burst
    and @page_bytes() == shape.page_bytes
    and @total_bytes() == shape.banks * shape.rows * shape.columns * word_bytes
    and Int(@hash_mask) == if shape.hashes_banks { shape.banks - 1 } else { 0 }
}

pub spec fn Geometry.has(self, cell: Cell) -> Bool {
  Int(cell.bank) < @banks() and Int(cell.row) < @rows() and Int(cell.column) < @columns()
}

// How many words come before a cell. Each row in turn is laid out a burst at a time, and the banks
// take turns at each burst.
pub spec fn Geometry.position(self, cell: Cell) -> Int {
  turn = Int(cell.bank) ^ (Int(cell.row) & Int(@hash_mask))
  Int(cell.row) * @columns() * @banks()
    + (Int(cell.column) / @burst() * @banks() + turn) * @burst()
    + Int(cell.column) % @burst()
}

pub spec fn Geometry.frame_number(self, cell: Cell) -> Int {
  opaque
  @position(cell) * word_bytes / @page_bytes()
}

pub spec fn Geometry.holds(self, frame: Frame, cell: Cell) -> Bool {
  @has(cell) and @frame_number(cell) == Int(frame)
}

// Whether a frame holds part of a line.
pub spec fn Geometry.crosses(self, line: Line, frame: Frame) -> Bool {
  any cell: Cell { line.has(cell) and @holds(frame, cell) }
}
