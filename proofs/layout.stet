// Lemmas that tie the shifts and masks of geometry.stet to plain arithmetic.

part of geometry

proof fn split(n: Int, count: Bits) {
  require 0 <= n < 1 << 62

  claim n >> count == n / (1 << count) and low_bits(n, count) == n % (1 << count)
  claim n == (n >> count) * (1 << count) + low_bits(n, count)
  claim 0 <= low_bits(n, count) < 1 << count
}

proof fn shift_twice(n: Int, first: Bits, second: Bits) {
  require 0 <= n < 1 << 62, first + second <= 62

  claim (n >> first) >> second == n >> (first + second)
}

proof fn join(high: Int, low: Int, high_count: Bits, low_count: Bits) {
  require high_count + low_count <= 62, 0 <= high < 1 << high_count, 0 <= low < 1 << low_count

  spec joined = (high << low_count) | low

  claim joined == high * (1 << low_count) + low
  claim 0 <= joined < 1 << (high_count + low_count)
  claim joined >> low_count == high and low_bits(joined, low_count) == low
  claim joined / (1 << low_count) == high and joined % (1 << low_count) == low
}

proof fn hash(bank: Int, row: Int, mask: Int, count: Bits) {
  require count <= 16, 0 <= bank < 1 << count, 0 <= row < 1 << 32, 0 <= mask < 1 << count

  claim 0 <= bank ^ (row & mask) < 1 << count
  claim (bank ^ (row & mask)) ^ (row & mask) == bank
}

proof fn Geometry.positions_differ(self, a: Cell, b: Cell) {
  require @has(a), @has(b), @position(a) == @position(b)

  claim a == b

  @fields(a)
  @fields(b)
}

// Each of a cell's numbers can be read back from its position.
proof fn Geometry.fields(self, cell: Cell) {
  require @has(cell)

  spec position = @position(cell)

  claim 0 <= position < 1 << (@bank_bits + @column_bits + @row_bits)
  claim position * word_bytes < @total_bytes()
  claim Int(cell.row) == position >> (@bank_bits + @column_bits)
  claim Int(cell.column)
    == low_bits((position >> @burst_bits) >> @bank_bits, @column_bits - @burst_bits) * @burst()
      + low_bits(position, @burst_bits)
  claim Int(cell.bank)
    == low_bits(position >> @burst_bits, @bank_bits) ^ (Int(cell.row) & Int(@hash_mask))

  row = Int(cell.row)
  column = Int(cell.column)
  turn = Int(cell.bank) ^ (row & Int(@hash_mask))
  high_bits = @column_bits - @burst_bits
  split(column, @burst_bits)
  hash(Int(cell.bank), row, Int(@hash_mask), @bank_bits)
  join(row, column >> @burst_bits, @row_bits, high_bits)
  a = (row << high_bits) | (column >> @burst_bits)
  join(a, turn, @row_bits + high_bits, @bank_bits)
  b = (a << @bank_bits) | turn
  join(b, low_bits(column, @burst_bits), @row_bits + high_bits + @bank_bits, @burst_bits)
  shift_of_sum(high_bits, @burst_bits)
  prove position == (b << @burst_bits) | low_bits(column, @burst_bits)
  shift_twice(position, @burst_bits, @bank_bits)
  shift_twice(position, @burst_bits + @bank_bits, high_bits)
}
