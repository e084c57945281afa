// Lemmas that tie the shifts and masks of geometry.stet to plain arithmetic.

part of geometry

proof fn split(n: Int, count: Bits) {
  require 0 <= n < 1 << 62

  claim n >> count == n / (1 << count) and low_bits(n, count) == n % (1 << count)
  claim n == (n >> count) * (1 << count) + low_bits(n, count)
  claim 0 <= low_bits(n, count) < 1 << count
}

proof fn shift_twice(n: Int, first: Bits, second: Bits) {
  require 0 <= n < 1 << 62, first + second <= 62

  claim (n >> first) >> second == n >> (first + second)
}

proof fn join(high: Int, low: Int, high_count: Bits, low_count: Bits) {
  require high_count + low_count <= 62, 0 <= high < 1 << high_count, 0 <= low < 1 << low_count

  spec joined = (high << low_count) | low

  claim joined == high * (1 << low_count) + low
  claim 0 <= joined < 1 << (high_count + low_count)
  claim joined >> low_count == high and low_bits(joined, low_count) == low
  claim joined / (1 << low_count) == high and joined % (1 << low_count) == low
}

proof fn hash(bank: Int, row: Int, mask: Int, count: Bits) {
  require count <= 16, 0 <= bank < 1 << count, 0 <= row < 1 << 32, 0 <= mask < 1 << count

  claim 0 <= bank ^ (row & mask) < 1 << count
  claim (bank ^ (row & mask)) ^ (row & mask) == bank
}

proof fn Geometry.positions_differ(self, a: Cell, b: Cell) {
  require @has(a), @has(b), @position(a) == @position(b)

  claim a == b

  @fields(a)
  @fields(b)
  split(Int(a.column), @burst_bits)
  split(Int(b.column), @burst_bits)
}

// Each of a cell's numbers can be read back from its position.
proof fn Geometry.fields(self, cell: Cell) {
  require @has(cell)

  spec position = @position(cell)

  claim 0 <= position < 1 << (@bank_bits + @column_bits + @row_bits)
  claim position * word_bytes < @total_bytes()
  claim Int(cell.row) == position >> (@bank_bits + @column_bits)
  claim Int(cell.column) >> @burst_bits
    == low_bits((position >> @burst_bits) >> @bank_bits, @column_bits - @burst_bits)
  claim low_bits(Int(cell.column), @burst_bits) == low_bits(position, @burst_bits)
  claim ((position >> @burst_bits) >> @bank_bits) >> (@column_bits - @burst_bits) == Int(cell.row)
  claim position >> @burst_bits
    == (((Int(cell.row) << (@column_bits - @burst_bits)) | (Int(cell.column) >> @burst_bits))
        << @bank_bits)
      | (Int(cell.bank) ^ (Int(cell.row) & Int(@hash_mask)))
  claim Int(cell.bank)
    == low_bits(position >> @burst_bits, @bank_bits) ^ (Int(cell.row) & Int(@hash_mask))

  row = Int(cell.row)
  column = Int(cell.column)
  turn = Int(cell.bank) ^ (row & Int(@hash_mask))
  high_bits = @column_bits - @burst_bits
  split(column, @burst_bits)
  hash(Int(cell.bank), row, Int(@hash_mask), @bank_bits)
  join(row, column >> @burst_bits, @row_bits, high_bits)
  a = (row << high_bits) | (column >> @burst_bits)
  join(a, turn, @row_bits + high_bits, @bank_bits)
  b = (a << @bank_bits) | turn
  join(b, low_bits(column, @burst_bits), @row_bits + high_bits + @bank_bits, @burst_bits)
  shift_of_sum(high_bits, @burst_bits)
  prove position == (b << @burst_bits) | low_bits(column, @burst_bits)
  shift_twice(position, @burst_bits, @bank_bits)
  shift_twice(position, @burst_bits + @bank_bits, high_bits)
}

proof fn Geometry.columns_share_a_frame(self, cell: Cell, inside: Bits) {
  require @has(cell)
  require inside
    == min(@page_bits - word_bits, @burst_bits)
      + (@page_bits - word_bits - @burst_bits - @bank_bits).clamp(0, @column_bits - @burst_bits)

  spec i = Int(cell.column) >> inside

  claim 0 <= i < 1 << (@column_bits - inside) and 0 <= i << inside <= Int(cell.column)
  claim @frame_number(Cell { ..cell, column: u16(i << inside) }) == @frame_number(cell)

  first = Cell { ..cell, column: u16(i << inside) }
  @fields(cell)
  @fields(first)
  p = @page_bits - word_bits
  @frame_is_shift(cell)
  @frame_is_shift(first)
  column = Int(cell.column)
  if p <= @burst_bits {
    same_high_bits(column, i << inside, inside, @burst_bits)
    prove @position(cell) >> @burst_bits == @position(first) >> @burst_bits
    prove low_bits(@position(cell), @burst_bits) >> p
      == low_bits(@position(first), @burst_bits) >> p
    same_in_two_parts(@position(cell), @position(first), p, @burst_bits)
  } else if p <= @burst_bits + @bank_bits {
    prove inside == @burst_bits
    prove Int(first.column) >> @burst_bits == column >> @burst_bits
    same_high_bits(@position(cell), @position(first), @burst_bits, p)
  } else if p >= @bank_bits + @column_bits {
    same_high_bits(@position(cell), @position(first), @bank_bits + @column_bits, p)
  } else {
    a = (@position(cell) >> @burst_bits) >> @bank_bits
    b = (@position(first) >> @burst_bits) >> @bank_bits
    q = p - @burst_bits - @bank_bits
    shift_twice(i << inside, @burst_bits, q)
    same_in_two_parts(a, b, q, @column_bits - @burst_bits)
    shift_twice(@position(cell), @burst_bits, @bank_bits)
    shift_twice(@position(first), @burst_bits, @bank_bits)
    shift_twice(@position(cell), @burst_bits + @bank_bits, q)
    shift_twice(@position(first), @burst_bits + @bank_bits, q)
  }
}

proof fn Geometry.rows_share_a_frame(self, cell: Cell, inside: Bits) {
  require @has(cell), inside == max(@page_bits - @row_shift(), 0)

  spec i = Int(cell.row) >> inside

  claim 0 <= i < 1 << (@row_bits - inside) and 0 <= i << inside <= Int(cell.row)
  claim @frame_number(Cell { ..cell, row: u32(i << inside) }) == @frame_number(cell)

  first = Cell { ..cell, row: u32(i << inside) }
  if inside > 0 {
    @fields(cell)
    @fields(first)
    @frame_is_shift(cell)
    @frame_is_shift(first)
    shift_twice(@position(cell), @bank_bits + @column_bits, inside)
    shift_twice(@position(first), @bank_bits + @column_bits, inside)
  }
}

proof fn Geometry.frame_is_shift(self, cell: Cell) {
  require @has(cell)

  claim @frame_number(cell) == @position(cell) >> (@page_bits - word_bits)

  @fields(cell)
  split(@position(cell) * word_bytes, @page_bits)
  shift_twice(@position(cell) * word_bytes, word_bits, @page_bits - word_bits)
}

proof fn same_high_bits(a: Int, b: Int, low: Bits, high: Bits) {
  require 0 <= a < 1 << 62, 0 <= b < 1 << 62, low <= high, a >> low == b >> low

  claim a >> high == b >> high

  shift_twice(a, low, high - low)
  shift_twice(b, low, high - low)
}

proof fn same_in_two_parts(a: Int, b: Int, low: Bits, high: Bits) {
  require 0 <= a < 1 << 62, 0 <= b < 1 << 62, low <= high
  require a >> high == b >> high, low_bits(a, high) >> low == low_bits(b, high) >> low

  claim a >> low == b >> low
}
