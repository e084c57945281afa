// Remembers the cells that erred most recently, and works out whether an error is chance, a bad
// cell or part of a failing line.

part proofs/search

import masks
import ./geometry { Cell, Line }

pub const table_size = 64

// It starts at 2, so that no setting lets one error count as a fault.
pub type Threshold = Int where 2 <= it <= table_size
pub type Window = Duration where it >= 0s

pub data Thresholds {
  // A cell is bad after this many errors, each within the window of the one before.
  repeats: Threshold = 2,
  // A line is failing once this many different cells on it have erred within the window.
  cells: Threshold = 3,
  window: Window = 24h,
}

// An isolated error may be chance, such as a cosmic ray. The layer answers `known_line` itself, for
// an error in a frame on a line that was condemned earlier.
pub type Diagnosis = isolated | cell | line(Line) | known_line

// The count stops at the threshold for repeats. A cell's errors are explained once a line through
// it is condemned.
data Entry { bank: u16, last_at: Duration, count: u8, is_explained: Bool = false }

// The first `size` places are in use. Each has a different cell, so a stuck cell can't crowd out
// the others, and the one that was reported last comes first. A cell's row and column are kept
// apart from the rest of its entry, so that vector instructions can search them.
pub type History {
  thresholds: Thresholds,
  rows: [u32; table_size] = [0; table_size],
  columns: [u16; table_size] = [0; table_size],
  entries: [Entry; table_size] = [Entry { bank: 0, last_at: 0s, count: 0 }; table_size],
  pub readonly size: Size = 0,
  condemned: ProofOnly<SpecSet<Line>> = proof_only(SpecSet()),
} where size <= table_size
  claim every i in 0..@size {
    every j in 0..i { @cell(i) != @cell(j) }
  }
  claim every i in 0..@size { @entries[i].is_explained == @is_on_condemned_line(@cell(i)) }

pub spec fn History.cell(self, i: Int) -> Cell {
  Cell { bank: @entries[i].bank, row: @rows[i], column: @columns[i] }
}

pub fn History.new(thresholds: Thresholds) -> History {
  claim result.size == 0 and result.has_thresholds(thresholds)
  claim every line: Line { not result.is_condemned(line) }

  History { thresholds }
}

// Records an error, and says what it shows. If the table is full, the cell that was reported
// longest ago is forgotten.
pub fn History.record(edit self, cell: Cell, at: Duration) -> Diagnosis {
  proved require not @is_on_condemned_line(cell)

  claim never allocates
  claim result == (old self).diagnosis(cell, at) and @has_recorded(old self, cell, at)
  claim identical(@condemned, old @condemned)

  // A line is only condemned on the evidence of this cell and a different one that was reported.
  claim if result is :line(line) { line.has(cell) and (old self).has_other_evidence(line, cell) }

  claim every i in 0..@size {
    @cell(i) == cell or any j in 0..old @size { (old self).cell(j) == @cell(i) }
  }

  var in_row = 1, in_column = 1, count = 1
  var slot = min(@size, table_size - 1), is_new = true
  var matches = @same_row_or_column(cell)
  while matches != 0 {
    invariant every k in 0..64 {
      if has_bit(matches, k) { @rows[k] == cell.row or @columns[k] == cell.column }
    }

    invariant in_row == @cells_seen(cell.whole_row(), cell, at, matches)
    invariant in_column == @cells_seen(cell.whole_column(), cell, at, matches)
    invariant if is_new {
      count == 1 and every k in 0..@size { @cell(k) != cell or has_bit(matches, k) }
    } else {
      slot < @size
        and @cell(slot) == cell
        and not has_bit(matches, slot)
        and count
          == if @is_recent(slot, at) {
            min(Int(@entries[slot].count) + 1, @thresholds.repeats)
          } else {
            1
          }
    }

    // Each count only grows for a cell that isn't on a condemned line.
    invariant in_row == 1 or @has_other_evidence(cell.whole_row(), cell)
    invariant in_column == 1 or @has_other_evidence(cell.whole_column(), cell)
    invariant slot <= @size
      and slot < table_size
      and (if is_new { slot == min(@size, table_size - 1) } else { slot < @size })

    i = masks.first_set_bit(matches)
    spec unseen = matches
    matches = masks.clear_first_set_bit(matches)
    proof @seeing_one(cell.whole_row(), cell, at, unseen, matches, i)
    proof @seeing_one(cell.whole_column(), cell, at, unseen, matches, i)
    entry = @entries[i]
    if i >= @size or entry.bank != cell.bank { continue }
    same_row = @rows[i] == cell.row

    // This is a distance, so that reports may come out of order, and so that one with a wild time
    // affects no other cell's record.
    is_recent = (at - entry.last_at).abs() <= @thresholds.window
    if same_row and @columns[i] == cell.column {
      slot = i
      is_new = false
      if is_recent { count = min(Int(entry.count) + 1, @thresholds.repeats) }
    } else if is_recent and not entry.is_explained {
      if same_row { in_row += 1 } else { in_column += 1 }
    }
  }

  prove @find(cell) == if is_new { none } else { slot }
  if is_new and @size < table_size { @size += 1 }
  put_first(edit @rows, slot, cell.row)
  put_first(edit @columns, slot, cell.column)
  put_first(edit @entries, slot, Entry { bank: cell.bank, last_at: at, count: u8(count) })

  // A row goes first since it has far fewer frames.
  if in_row >= @thresholds.cells { return :line(cell.whole_row()) }
  if in_column >= @thresholds.cells { return :line(cell.whole_column()) }
  if count >= @thresholds.repeats { :cell } else { :isolated }
}

// Stops the errors in a line's cells from counting toward any other line.
pub fn History.condemn(edit self, line: Line) {
  claim every each: Line {
    @is_condemned(each) == (each == line or (old self).is_condemned(each))
  }

  claim @thresholds == old @thresholds and @size == old @size
  claim every i in 0..@size { @has_same_record(i, old self, i) }

  for i in 0..@size {
    cell = Cell { bank: @entries[i].bank, row: @rows[i], column: @columns[i] }
    if line.has(cell) { @entries[i].is_explained = true }
  }

  @condemned = proof_only(@condemned.with_key(line))
}

// Returns a bit for each place in the table, whether or not it's in use, and whatever its bank.
simd fn History.same_row_or_column(self, cell: Cell) -> u64 {
  masks.bitmask_x64(i => @rows[i] == cell.row) | masks.bitmask_x64(i => @columns[i] == cell.column)
}

// Drops the item in `slot`, and moves those before it along to make room at the front.
fn put_first<T: Plain>(edit items: [T], slot: Size, item: T) {
  require slot < items.size

  items.copy_items(0, 1, slot)
  items[0] = item
}

// The claims above are written in terms of these definitions, which are never compiled.

pub spec fn History.has_thresholds(self, thresholds: Thresholds) -> Bool {
  @thresholds == thresholds
}

pub spec fn History.is_condemned(self, line: Line) -> Bool { @condemned.has(line) }

pub spec fn History.is_on_condemned_line(self, cell: Cell) -> Bool {
  @is_condemned(cell.whole_row()) or @is_condemned(cell.whole_column())
}

// Whether another cell of the line has had an error that no condemned line explains.
pub spec fn History.has_other_evidence(self, line: Line, cell: Cell) -> Bool {
  any i in 0..@size {
    @cell(i) != cell and line.has(@cell(i)) and not @is_on_condemned_line(@cell(i))
  }
}

// What the thresholds make of another error.
pub spec fn History.diagnosis(self, cell: Cell, at: Duration) -> Diagnosis {
  if @cells_on(cell.whole_row(), cell, at) >= @thresholds.cells { return :line(cell.whole_row()) }
  if @cells_on(cell.whole_column(), cell, at) >= @thresholds.cells {
    return :line(cell.whole_column())
  }

  if @repeats(cell, at) >= @thresholds.repeats { :cell } else { :isolated }
}

// The cell now comes first, and the others keep their order and their entries. The last of them is
// only forgotten if the cell is new and the table was full.
pub spec fn History.has_recorded(self, before: History, cell: Cell, at: Duration) -> Bool {
  known = before.find(cell)
  @thresholds == before.thresholds
    and @size == (if known is none { min(before.size + 1, table_size) } else { before.size })
    and @cell(0) == cell
    and @entries[0].last_at == at
    and Int(@entries[0].count) == min(before.repeats(cell, at), @thresholds.repeats)
    and every i in 1..@size {
      @has_same_record(i, before, if i <= (known else table_size) { i - 1 } else { i })
    }
}

spec fn History.has_same_record(self, i: Int, before: History, was: Int) -> Bool {
  @cell(i) == before.cell(was)
    and @entries[i].last_at == before.entries[was].last_at
    and @entries[i].count == before.entries[was].count
}

spec fn History.find(self, cell: Cell) -> Int? {
  range_list(0, @size).find_where(i => @cell(i) == cell)
}

// How many errors in a run the cell has had, counting this one.
spec fn History.repeats(self, cell: Cell, at: Duration) -> Int {
  if @find(cell) is some(i) and @is_recent(i, at) { Int(@entries[i].count) + 1 } else { 1 }
}

// How many different cells of a line have erred within the window, counting this one, and leaving
// out any that are on a condemned line.
spec fn History.cells_on(self, line: Line, cell: Cell, at: Duration) -> Int {
  1 + range_list(0, table_size).count(i => @is_neighbor(i, line, cell, at))
}

spec fn History.is_neighbor(self, i: Int, line: Line, cell: Cell, at: Duration) -> Bool {
  0 <= i < @size
    and @cell(i) != cell
    and line.has(@cell(i))
    and @is_recent(i, at)
    and not @is_on_condemned_line(@cell(i))
}

spec fn History.is_recent(self, i: Int, at: Duration) -> Bool {
  (at - @entries[i].last_at).abs() <= @thresholds.window
}
