import random
import ./model { PlainHistory }

fn cell(bank: Int, row: Int, column: Int) -> Cell {
  Cell { bank: u16(bank), row: u32(row), column: u16(column) }
}

test "a cell that errs again and again is a bad cell, and never a bad line" {
  var history = History(Thresholds { cells: 2 })
  expect history.record(cell(0, 0, 0), 0s) == :isolated
  for _ in 0..1000 { expect history.record(cell(0, 0, 0), 1s) == :cell }
  expect history.size == 1
}

test "three cells of one bank make a row or a column, and a row wins a tie" {
  var history = History(Thresholds {})
  for other in [cell(1, 5, 1), cell(1, 5, 2), cell(1, 7, 9), cell(1, 8, 9), cell(2, 5, 9)] {
    expect history.record(other, 0s) == :isolated
  }

  expect history.record(cell(1, 5, 9), 0s) == :line(cell(1, 5, 9).whole_row())
  expect history.record(cell(1, 6, 9), 0s) == :line(cell(1, 6, 9).whole_column())
}

test "an error counts up to the end of the window, and no longer" {
  var history = History(Thresholds { window: 1h })
  _ = history.record(cell(0, 0, 0), 0s)
  expect history.record(cell(0, 0, 0), 1h) == :cell
  expect history.record(cell(0, 0, 0), 2h + 1us) == :isolated
}

test "a report with a wild time doesn't hide the others" {
  var history = History(Thresholds {})
  _ = history.record(cell(0, 1, 1), 2s)
  _ = history.record(cell(0, 1, 2), 1s)
  wild = Duration.from_seconds(each(Int.max_value(), Int.min_value()))
  expect history.record(cell(0, 1, 3), wild) == :isolated
  expect history.record(cell(0, 1, 4), 3s) is :line(:row(_))
}

test "a full table forgets the cell that was reported longest ago" {
  var history = History(Thresholds {})
  for n in 0..table_size { _ = history.record(cell(0, n, n), 0s) }
  expect history.record(cell(0, 0, 0), 0s) == :cell
  _ = history.record(cell(0, 100, 100), 0s)
  expect history.size == table_size
  expect history.record(cell(0, 2, 2), 0s) == :cell
  expect history.record(cell(0, 0, 0), 0s) == :cell
  expect history.record(cell(0, 1, 1), 0s) == :isolated
}

test "the highest thresholds can be reached" {
  var history = History(Thresholds { repeats: table_size, cells: table_size })
  for _ in 1..table_size { expect history.record(cell(1, 0, 0), 0s) == :isolated }
  expect history.record(cell(1, 0, 0), 0s) == :cell
  for n in 1..table_size { expect history.record(cell(0, 0, n), 0s) == :isolated }
  expect history.record(cell(0, 0, 0), 0s) is :line(:row(_))
}

type Small = Int where 2 <= it <= 5

test "it agrees with a plain history" (seed: u32, repeats: Small, cells: Small, spread: Small) {
  thresholds = Thresholds { repeats, cells, window: 150s }
  var history = History(thresholds), plain = PlainHistory { thresholds }, rng = random.new(seed)

  // The wider spreads have more cells than the table has room for.
  side = spread * spread
  for second in 0..300 {
    next = cell(rng.below(2), rng.below(side), rng.below(side))
    at = (second + rng.below(20)) * 1s
    expect history.record(next, at) == plain.record(next, at)
  }
}
