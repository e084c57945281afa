// Slow, plain versions of the package's rules, for other tests to compare it with.

import ./geometry { Cell, Column, Line, Row }
import ./history { Diagnosis, Thresholds }

// Keeps every time at which a cell erred, for the 64 cells that erred last. The newest is last.
pub data PlainHistory {
  thresholds: Thresholds,
  cells: List<(Cell, List<Duration>)> = [],
  condemned: List<Line> = [],
}

pub fn PlainHistory.record(edit self, cell: Cell, at: Duration) -> Diagnosis {
  window = @thresholds.window
  var times = List<Duration>()
  if @cells.find_where(((known, _)) => known == cell) is some(i) { times = @cells.remove(i).1 }
  if times.last() is some(last) and (at - last).abs() > window { times.clear() }
  times.push(at)
  @cells.push((cell, times))

  recent = @cells
    .filter(((other, its)) => other.bank == cell.bank and (at - its[its.size - 1]).abs() <= window)
    .map(((other, _)) => other)
    .filter(other => not @condemned.any(line => line.has(other)))
  if @cells.size > 64 { _ = @cells.remove(0) }

  if recent.count(other => other.row == cell.row) >= @thresholds.cells {
    :line(:row(Row { bank: cell.bank, row: cell.row }))
  } else if recent.count(other => other.column == cell.column) >= @thresholds.cells {
    :line(:column(Column { bank: cell.bank, column: cell.column }))
  } else if times.size >= @thresholds.repeats {
    :cell
  } else {
    :isolated
  }
}
