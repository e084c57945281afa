// Remembers the cells that erred most recently, and works out whether an error is chance, a bad
// cell or part of a failing line.

import ./geometry { Cell, Line }

pub const table_size = 64

// It starts at 2, so that no setting lets one error count as a fault.
pub type Threshold = Int where 2 <= it <= table_size
pub type Window = Duration where it >= 0s

pub data Thresholds {
  // A cell is bad after this many errors, each within the window of the one before.
  repeats: Threshold = 2,
  // A line is failing once this many different cells on it have erred within the window.
  cells: Threshold = 3,
  window: Window = 24h,
}

// An isolated error may be chance, such as a cosmic ray. The layer answers `known_line` itself, for
// an error in a frame on a line that was condemned earlier.
pub type Diagnosis = isolated | cell | line(Line) | known_line

// The count stops at the threshold for repeats.
data Entry { cell: Cell, last_at: Duration, count: u8 }

// The first `size` entries are in use. Each has a different cell, so a stuck cell can't crowd out
// the others, and the one that was reported last comes first.
pub type History { thresholds: Thresholds, entries: [Entry; table_size], size: Size }
  where size <= table_size

pub fn History.new(thresholds: Thresholds) -> History {
  unused = Entry { cell: Cell { bank: 0, row: 0, column: 0 }, last_at: 0s, count: 0 }
  History { thresholds, entries: [unused; table_size], size: 0 }
}

// Records an error, and says what it shows. If the table is full, the cell that was reported
// longest ago is forgotten.
pub fn History.record(edit self, cell: Cell, at: Duration) -> Diagnosis {
  claim never allocates

  var in_row = 1, in_column = 1, count = 1
  var slot = min(@size, table_size - 1), is_new = true
  for i, entry in @entries[..@size] {
    same_row = entry.cell.row == cell.row
    same_column = entry.cell.column == cell.column
    if not (same_row or same_column) or entry.cell.bank != cell.bank { continue }

    // This is a distance, so that reports may come out of order, and so that one with a wild time
    // affects no others.
    is_recent = (at - entry.last_at).abs() <= @thresholds.window
    if same_row and same_column {
      slot = i
      is_new = false
      if is_recent { count = min(Int(entry.count) + 1, @thresholds.repeats) }
    } else if is_recent {
      if same_row { in_row += 1 } else { in_column += 1 }
    }
  }

  if is_new and @size < table_size { @size += 1 }
  @entries.copy_items(0, 1, slot)
  @entries[0] = Entry { cell, last_at: at, count: u8(count) }

  // A row goes first since it has far fewer frames. The column's next error will still find it.
  if in_row >= @thresholds.cells { return :line(cell.whole_row()) }
  if in_column >= @thresholds.cells { return :line(cell.whole_column()) }
  if count >= @thresholds.repeats { :cell } else { :isolated }
}
