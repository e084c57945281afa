# retire
A memory layer for computers that can't be restarted for every memory fault. It decodes each error
report into a bank, row and column, works out whether one cell or a whole line is failing, and moves
the endangered pages within a retirement budget. After an uncorrectable error, a page is reloaded if
it has a clean copy, and otherwise each of its owners faults on touching it.

## Using it
Add it with `stet add PATH airport/retire`. A `Machine` is the layer on top of simulated memory:

```stet
import airport/retire/geometry { Geometry, Row, Shape }
import airport/retire/machine { Machine }

fn main() {
  geometry = Geometry(Shape { banks: 2, rows: 128, columns: 512 })  // 256 frames of 4 KiB
  var machine = Machine(geometry, budget: 16)
  machine.map(task: 1, page: 7)
  machine.write(task: 1, page: 7, offset: 0, value: 42)

  machine.dram.damage(:line(:row(Row { bank: 0, row: 0 })), :corrected)
  for offset in [0, 8, 16] { _ = machine.read(task: 1, page: 7, offset: offset) }
  for outcome in machine.take_outcomes() {
    if not outcome.retired.is_empty() { Console.print("{outcome}") }
  }

  Console.print("page 7 still holds {machine.read(task: 1, page: 7)}")
}
```
```text
corrected error at bank 0, row 0, column 2: row 0 of bank 0 is failing
  moved page 7 from frame 0 to frame 2
  retired frames: 0, 1
page 7 still holds 42
```
demo/main.stet also shows a reload and a lost page. Build it with
`stet build demo/main.stet -o tmp/demo`, and run `tmp/demo`.

For a memory of your own, provide the four operations of the `Memory` port (memory.stet), as
bench/main.stet does, and use a `Layer` (retire.stet) directly:

| Call | What it does |
|-|-|
| `Layer(geometry, budget)` | Makes a layer that may retire `budget` frames. It holds that many back as spares. |
| `map(task, page)` | Gives a task a page of zeros, or with `:stored`, the store's copy of that page. |
| `share`, `unmap`, `end_task` | Add and remove a page's owners. |
| `touch(task, page, :read)` | Returns the page's frame, or fails with a `Fault`. Call it for every access, with `:write` for a write. |
| `save(task, page)` | Stores the page, so that it has a clean copy until it's next written. |
| `report(report)` | Acts on an error, and returns an `Outcome`. |

An `Outcome` has the diagnosis, the frames `retired`, the pages `moved`, `reloaded`, `waiting`,
`at_risk` and `lost`, and the tasks `harmed()`.

By default, two errors in one cell retire its frame, and errors in three different cells of a row or
a column condemn that line, if they come within a day. `Thresholds` changes those. The history is a
table of the 64 cells that erred most recently. NOTES.md has the finer rules.

## What's proved
- A retired frame stays retired, no page is ever in one, and `touch` never returns one. No two pages
  have the same frame.
- A row or a column is only condemned if the history already held a different cell on it, and the
  history gains no cell but the one reported. So one cell never condemns a line, however often it
  errs. Short of a condemned line, a report retires no frame but its own.
- A corrected error never takes the number of retired frames past the budget.
- An uncorrectable error retires its frame. The page there is lost if it had no clean copy, and no
  report ever loses a page that has one. Touching a page for writing ends its clean copy.
- Every owner of a lost page faults on touching it, for as long as they own it. The owners of a page
  that's in a frame never fault on touching it.
- An outcome lists just the pages that its report lost, and `harmed()` is just their owners. It also
  names each page that the report put in a new frame, with that frame.
- Recording an error in the history allocates nothing.

## What's only tested
- That addresses are decoded correctly, and which frames a line has. These are compared with a walk
  through every cell of many small memories.
- That faults are found when the thresholds say, and that their frames are then retired, in the right
  order, as far as the budget goes. These are compared with plain versions.
- That a clean page really is reloaded, and that a task always reads what was last written or faults.
  Four tasks take random turns while cells, rows, columns and the store fail.
- The rest of an outcome, and its text.

Indexes and arithmetic that aren't proved safe are checked at run time.

## Speed
bench/main.stet times the layer alone on a full 8 GiB memory, for which its tables take about 100 MB.
On one core of a busy x86-64 machine, it takes about:

| | |
|-|-:|
| Mapping a page | 10 ns |
| Touching pages in order, or at random | 7 ns, or 50 ns |
| A report that changes nothing | 30 to 250 ns |
| Condemning a column of 65,536 frames, apart from copying its pages | 14 ms |
| Ending a task | 17 ms |
