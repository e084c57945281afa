// How History.record's search of its table adds up to the counts in its claims.

part of history

// Like `cells_on`, but it leaves out the places whose bits are set in `unseen`.
spec fn History.cells_seen(self, line: Line, cell: Cell, at: Duration, unseen: u64) -> Int {
  1 + range_list(0, table_size)
    .count(i => @is_neighbor(i, line, cell, at) and not has_bit(unseen, i))
}

proof fn History.seeing_one(
  self,
  line: Line,
  cell: Cell,
  at: Duration,
  before: u64,
  after: u64,
  place: Int,
) {
  require 0 <= place < table_size, has_bit(before, place)
  require every i in 0..table_size { has_bit(after, i) == (has_bit(before, i) and i != place) }

  claim @cells_seen(line, cell, at, after)
    == @cells_seen(line, cell, at, before) + Int(@is_neighbor(place, line, cell, at))

  count_differs_at(
    range_list(0, table_size),
    place,
    i => @is_neighbor(i, line, cell, at) and not has_bit(before, i),
    i => @is_neighbor(i, line, cell, at) and not has_bit(after, i),
  )
}
