# retire
A memory layer for computers that can't be restarted for every memory fault. It decodes each error
report into a bank, row and column, works out whether one cell or a whole line is failing, and moves
the endangered pages within a retirement budget. After an uncorrectable error, a page is reloaded if
it has a clean copy, and otherwise each of its owners faults on touching it. An owner can restart a
lost page, and pages that a short budget leaves in faulty frames can be listed, and rescued later.

## Using it
Add it with `stet add PATH airport/retire`. A `Machine` is the layer on top of simulated memory:

```stet
import airport/retire/geometry { Geometry, Row, Shape }
import airport/retire/machine { Machine }

fn main() {
  geometry = Geometry(Shape { banks: 2, rows: 128, columns: 512 })  // 256 frames of 4 KiB
  var machine = Machine(geometry, budget: 16)
  machine.map(task: 1, page: 7)
  machine.write(task: 1, page: 7, offset: 0, value: 42)

  machine.dram.damage(:line(:row(Row { bank: 0, row: 0 })), :corrected)
  for offset in [0, 8, 16] { _ = machine.read(task: 1, page: 7, offset: offset) }
  for outcome in machine.take_outcomes() {
    if not outcome.retired.is_empty() { Console.print("{outcome}") }
  }

  Console.print("page 7 still holds {machine.read(task: 1, page: 7)}")
}
```
```text
corrected error at bank 0, row 0, column 2: row 0 of bank 0 is failing
  moved page 7 from frame 0 to frame 2
  retired frames: 0, 1
page 7 still holds 42
```
demo/main.stet also shows a reload and a lost page. Build it with
`stet build demo/main.stet -o tmp/demo`, and run `tmp/demo`.

### Restarting a lost page
A task that loses a page can go back to its last save, or to zeros, without giving up the page's number:

```stet
import airport/retire/geometry { Geometry, Shape }
import airport/retire/machine { Machine }

fn main() {
  var machine = Machine(Geometry(Shape { banks: 2, rows: 128, columns: 512 }), budget: 0)
  machine.map(task: 1, page: 7)
  machine.write(task: 1, page: 7, offset: 0, value: 42)
  machine.save(task: 1, page: 7)
  machine.write(task: 1, page: 7, offset: 0, value: 43)

  machine.dram.flip(0, :uncorrectable)
  value = machine.read(task: 1, page: 7) catch :lost {
    machine.restart(task: 1, page: 7, source: :stored)
    machine.read(task: 1, page: 7)
  }

  Console.print("page 7 holds {value}")
}
```
```text
page 7 holds 42
```
If the restart is refused, the task still owns the lost page, and can try again.

A restart from the store needs a copy that belongs to this page. It has one if it was mapped from the
store, or if any owner has saved it since it was mapped. Otherwise the restart fails with `:load_failed`.
A restart from zeros or a failed save doesn't take that copy away.

A shared page only comes back for the task that restarts it. Its other owners are *cut off*: they go on
faulting with `:lost`, so that none reads old data unawares. To use the restarted page, such a task
unmaps it, and an owner shares it again.

### Rescuing the pages that are left at risk
Once the budget is spent, a report leaves pages in faulty frames. A rescue moves them, and needs only
sound free frames to do it:

```stet
import airport/retire/geometry { Geometry, Row, Shape }
import airport/retire/machine { Machine }

fn main() {
  var machine = Machine(Geometry(Shape { banks: 2, rows: 128, columns: 512 }), budget: 0)
  machine.map(task: 1, page: 7)
  machine.map(task: 2, page: 8)
  machine.write(task: 2, page: 8, offset: 0, value: 42)

  machine.dram.damage(:line(:row(Row { bank: 0, row: 0 })), :corrected)
  machine.scrub(0)
  for risk in machine.layer.pages_at_risk() {
    Console.print("page {risk.page} is at risk in frame {risk.frame}")
  }

  Console.print("{machine.rescue(limit: 1)}")
  machine.layer.raise_budget(2)
  Console.print("{machine.rescue(limit: 64)}")
}
```
```text
page 8 is at risk in frame 1
page 7 is at risk in frame 0
rescue: 1 still at risk
  moved page 8 from frame 1 to frame 2
rescue: 0 still at risk
  moved page 7 from frame 0 to frame 3
  retired frames: 0, 1
```
Each step moves the first page of the list to a sound frame, even one that's held back. Its old frame
is retired if any budget is left, and otherwise becomes free and is handed out last. If the page turns
out to be unreadable, its frame is retired whatever the budget, and it's reloaded, waits or is lost.
If no sound frame is free for a page, the rescue stops and keeps its budget. Once no page is at risk,
each step retires the lowest free faulty frame, while the budget lasts.

### The layer's calls
For a memory of your own, provide the four operations of the `Memory` port (memory.stet), as
bench/main.stet does, and use a `Layer` (retire.stet) directly:

| Call | What it does |
|-|-|
| `Layer(geometry, budget)` | Makes a layer that may retire `budget` frames. It holds that many back as spares. |
| `map(task, page)` | Gives a task a page of zeros, or with `:stored`, the store's copy of that page. |
| `share`, `unmap`, `end_task` | Add and remove a page's owners. |
| `touch(task, page, :read)` | Returns the page's frame, or fails with a `Fault`. Call it for every access, with `:write` for a write. |
| `save(task, page)` | Stores the page, so that it has a clean copy until it's next written. |
| `restart(task, page, source)` | Starts a lost page again from `:zeros` or the `:stored` copy, which is then its clean copy until it's next written. It uses up one available frame, as `map` does. It fails with the first that applies of `:not_owner`, `:not_lost` (as for a page that's waiting), `:out_of_memory` and `:load_failed`. |
| `report(report)` | Acts on an error, and returns an `Outcome`. Hand over each report before your next call, or it may harm the frame's next page. |
| `pages_at_risk()` | Lists each page whose frame has a bad cell or is on a condemned line, with its `frame`, its `owners` in order and `has_clean_copy`. Those with no clean copy come first, and each group is in order of frame. |
| `rescue(limit)` | Takes up to `limit` steps, and returns a `Rescue`. It fails with `NegativeLimit` if that's below 0. |
| `raise_budget(extra)` | Adds to the budget, and holds back what's then left of it. Frames retired past the old budget count against the new one. It fails with `:out_of_range` for a negative number or a budget above the number of frames, and with `:too_few_frames` if the budget left would grow by more than `available_frames()`. |

An `Outcome` has the diagnosis, the frames `retired`, the pages `moved`, `reloaded`, `waiting`,
`at_risk` and `lost`, and the tasks `harmed()`. A `Rescue` has the same lists and `harmed()`, but in
place of `at_risk` it has `still_at_risk`, which counts those pages in the whole memory.

All tasks use one set of page numbers, and the store keeps a page's copy after it's unmapped. Any task
may map any stored page, so guarding page numbers is your job.

By default, two errors in one cell retire its frame, and errors in three different cells of a row or
a column condemn that line, if they come within a day. `Thresholds` changes those. The history is a
table of the 64 cells that erred most recently. Once a line is condemned, the errors in its cells no
longer count toward any other line. NOTES.md has the finer rules.

### Where a diagnosis can be wrong
Reports can't always show what has failed, and a diagnosis is never taken back.
- **A healthy line can be condemned** by unrelated errors that happen to lie on it. Those may be flips,
  bad cells, even in retired frames, or cells of failing lines that aren't condemned yet. If three rows
  fail together, and each is first read at column 0, that column is condemned.
- **The wrong line can be condemned** if one error completes both a row and a column, since the row wins.
- **A failing line or cell can be found late, or never,** where it meets a condemned line. Errors in that
  line's cells don't count, and nor do later errors anywhere in its frames.
- **A fault can be missed** if its errors are more than the window apart, or if 64 other cells err
  between them.

## What's proved
These hold for every shape of memory, every setting and any order of calls to a `Layer`. A frame is
*faulty* if the layer has found a bad cell in it or condemned a line through it, and *sound* otherwise.

**Addresses**
- `Geometry` accepts just the shapes whose numbers are powers of two within its limits.
- Each word of the memory decodes to its own cell, in the layout that the `Shape` gives, and
  encoding undoes decoding. An address outside the memory is refused, and its report changes
  nothing.
- The frames cover the memory exactly, so the layer never hands out one that's outside it.
- The frames that are listed for a line are just those that hold one of its cells.

**Diagnosis**
- A cell or a line is found to be failing just when the history meets the thresholds. A report finds
  one fault at most, and a row comes before a column, and both before a cell. Errors in the frames of
  a line that's already condemned aren't recorded.
- Errors in a condemned line's cells never count toward another line, and that includes the error that
  condemned it. Earlier errors in other cells still do.
- The history keeps the 64 cells that were recorded last, only a report changes it, and recording
  allocates nothing.
- A line is only condemned if a different cell on it was reported earlier. So one cell alone never
  condemns a line, however often it errs.

**Retirement**
- A retired frame stays retired, no page is ever in one, and `touch` never returns one. No two pages
  have the same frame.
- A report only retires the frames of the bad cell or the condemned line, and a frame with an
  uncorrectable error. A rescue only retires faulty frames, and no other call retires any.
- The report that finds a bad cell or condemns a line retires each of its frames, unless the budget is
  spent, or the frame has a page and no sound frame is free. The page is moved to a sound frame, unless
  it turns out to be unreadable. Later corrected errors on that line retire nothing.
- No call maps, restarts or reloads a page into a frame with a known fault and leaves a sound frame free.
- A corrected error never takes the number of retired frames past the budget.
- If a sound frame is still free after a report, a short budget went first to the page in the
  reported frame, then to pages with no clean copy, then to clean pages, and only then to free frames.
  A frame with an uncorrectable error goes before them all.

**Damage**
- An uncorrectable error retires its frame, and the page there is lost just if it had no clean copy.
  Otherwise a page is only lost if a move finds it unreadable and it has no clean copy, or if it's given
  up by every owner that isn't cut off.
- A damaged page with a clean copy is reloaded at once, unless the store refused it or no frame at
  all was free. It then waits, and the first touch that finds any frame free and the store up
  reloads it, unless that task is cut off. `map` never takes a frame that a waiting page needs.
- Every owner of a lost page faults on touching it, until that owner restarts it or gives it up. The
  owners of a page that's in a frame never fault on touching it, unless they're cut off, and any other
  task always does. Only a restart cuts an owner off.

**Pages and their data**
- The frame that `touch` returns holds what the page was last mapped, restarted or written with, through
  any moves and reloads. So does the page's clean copy, while it has one.
- Touching a page for writing ends its clean copy, and only a save that the store accepted, or a
  restart, gives it another.
- `map`, `share` and `unmap` are refused just for the reasons that their faults name, and `share` also
  fails as `:lost` if either task is cut off. A page that's in a frame can be saved by any owner that
  isn't cut off, unless the memory refuses.
- Those calls and `touch` leave every other page and its owners alone, and `end_task` gives up just
  that task's shares. A report changes no page's owners, and only disturbs a page whose frame it
  retires.

**Restarts**
- A restart is refused just if the task doesn't own the page, the page isn't lost, no frame is available
  or the store can't supply the page. The fault names the first of those that applies.
- The store can't supply the page for a restart just if it refuses, or if the page wasn't mapped from it
  and hasn't been saved since it was mapped.
- A refused restart changes no page or owner, nor which frames are free or the order they're handed out in.
- After a restart, the task can use the page at once. The page holds zeros or the store's copy, as the
  task chose, and that's its clean copy. Any other owners still own it, but are cut off.
- A restart uses up one available frame. That leaves a free frame for each one left in the budget, and
  for each waiting page.
- A restart changes no other page, retires nothing, and leaves the budget and the history alone.

**Outcomes**
- An outcome lists just the frames that its report retired, and just the pages that it put in new
  frames (with both frames), left waiting or lost, each once. `harmed()` has just the owners of the
  lost pages.
- `at_risk` has just the pages that are left on the cell or line that this report found to be failing.
  It's empty for an error on a line that was condemned earlier, even if pages are still there.

**Rescues and raises**
- `pages_at_risk()` has just the pages that are in faulty frames, each once and in the order above,
  with its true frame and owners and whether it has a clean copy.
- A rescue takes pages in that order, and then free faulty frames from the lowest. It never retires a
  free frame while a page is at risk. Each frame that it empties is retired, or is free if the budget
  is spent.
- It changes no page's data, owners or clean copy. It only disturbs pages that are at risk, and moves
  them intact to sound frames unless they're unreadable. An unreadable one is lost just if it has no
  clean copy, and otherwise is reloaded unless the store refuses.
- Unless it finds a frame unreadable, it never retires past the budget, and never changes how many
  pages can be mapped.
- It takes no more steps than its limit. If it takes fewer, then either a page is at risk and no sound
  frame is free, or no page is at risk and the budget or the faulty frames have run out. It's refused
  just if the limit is negative. With a limit of 0 or less, it changes nothing.
- Its result lists just the frames that it retired, and just the pages that it put in new frames, left
  waiting or lost, each once. It names just the owners of the lost pages as harmed, and counts the
  pages still at risk.
- Only a raise changes the budget. It moves and retires nothing, and is refused just for the reasons
  above, in which case it changes nothing.

No index, conversion or `never` in the layer can panic, and nor can its arithmetic, unless a counter
overflows.

### Where the proofs stop
- They assume that your `Memory` does what memory.stet says, and contents.stet spells that out. They
  also assume that a task only uses a frame for the one access that it touched it for, that nothing
  else writes to the frames or the store, and that every uncorrectable error is reported.
- They say that a diagnosis follows the thresholds, and not that it's the true fault.
- They say that `:stored` gives a `map` or a `restart` whatever the store then holds, and not that this
  is the page's last save. It may be what a failed save left behind.
- They count the frames that are kept free for the budget and for waiting pages, and don't say that
  those are sound.
- They're about the `Layer`, and don't cover `Machine` or the simulated memory.
- They don't say that a call ends, how long it takes, or that the computer has room for the tables.

## What's only tested
- `Machine` and the simulated memory, and so that a task's `read` gives the word that it wrote. Four
  tasks take random turns with every call while cells, rows, columns and the store fail, in memories
  of 1 to 64 frames with random thresholds, budgets and numbers of pages.
- `Machine.rescue`, which hands over queued reports before and after the rescue, and then counts the
  pages at risk. Rescues, raises and the list are compared with a plain model in such random runs.
- `Machine.restart`, which hands over queued reports first. It's compared with that model too, on pages
  that are shared, lost and restarted many times.
- That the layer leaves a page's last save alone once the page is written, lost or unmapped, so that a
  `restart` or a `map` gets it back.
- That a `Machine`'s calls give the same answers if the report of a page's uncorrectable error was left
  in the memory's queue.
- That a `Machine` never loses a page to an error that was reported before it put the page in that frame.
  Random queues of reports lose just the written pages that were already in the unreadable frames.
- That the simulated memory finds and reports the same errors as a plain search of all its damage, in
  memories of random shapes. test/speed.sh checks that damage in other frames doesn't slow its calls.
- That `Geometry` lists a line's frames once and in order, and which fault it names in a bad shape.
- The order of the lists in an outcome or a rescue, their text, and the order of a page's owners.

## What's checked at run time
- An address or a frame that you give to `Geometry.frame_of`, `start_of` or the simulated memory has
  to be in the memory, and an offset that you give to `Machine` has to be in the page. Otherwise the
  call panics.
- In `Thresholds`, `repeats` and `cells` have to be from 2 to 64, and `window` can't be negative.
  Otherwise making one panics, or doesn't compile if the compiler can tell.
- Indexes and arithmetic in `Machine` and the simulated memory.

## Speed
bench/main.stet times the layer alone on a full 8 GiB memory, for which its tables take about 100 MB.
On one core of a busy x86-64 machine, it takes about:

| | |
|-|-:|
| Mapping or restarting a page | 10 ns |
| Touching pages in order, or at random | 7 ns, or 50 ns |
| A report that changes nothing | 30 to 250 ns |
| Condemning a column of 65,536 frames, apart from copying its pages | 15 ms |
| Ending a task | 17 ms |
| Listing the 62,000 pages that such a column leaves at risk | 7 ms |
| A rescue of 64 steps, apart from copying | 0.05 ms |
| A rescue that can do nothing | 10 ns |

checks/speed.stet times the simulated memory, where a call only pays for the damage in the frames that it
uses. Scrubbing all of 1 GiB takes about 10 ms, with one bad cell or with 500.
