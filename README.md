# retire
This package is a memory layer for computers that can't be restarted for every memory fault. It takes
the memory's error reports, and works out whether one cell or a whole row or column is failing. It then
moves the endangered data elsewhere, and stops using the failing memory. If data is destroyed, only the
tasks that own it are harmed. A simulated memory comes with it, so you can try it without any hardware.

## How it works
A memory is made of *banks*, and each bank is a grid of rows and columns. A *cell* is one 8-byte word of
that grid, and a *line* is a row or a column. When a read finds an error, the memory sends a *report*.
The error is *corrected* if the memory could still give the right data, and *uncorrectable* otherwise.

Tasks keep their data in numbered *pages*, which are 4 KiB by default, and several tasks can own one
page. The layer keeps each page in a *frame*, which is a page's worth of physical memory. It can move a
page to another frame without the owners noticing.

**It finds faults.** The layer keeps a *history* of the 64 cells that erred most recently. By default, a
cell is *bad* after two errors within a day. A line is *condemned* as failing after errors in three of
its cells within a day. `Thresholds` changes those numbers, and the day is its *window*. A frame that has
a bad cell or lies on a condemned line is *faulty*, and any other frame is *sound*.

**It retires faulty frames.** The layer moves each one's page to a sound frame, and then *retires* the
faulty frame, which means that it's never used again. The *budget* is how many frames it may retire. It
holds back that many free frames, so that pages have somewhere to go even when the memory is full. If the
budget is spent or no sound frame is free, a page stays in its faulty frame, and is *at risk*. A faulty
frame that's free is only handed out when no sound one is.

**It confines damage.** An uncorrectable error makes a frame *unreadable*. That frame is retired even if
the budget is spent, and it counts against the budget. Its page can be rebuilt if it has a *clean copy*,
which means that nobody has written to it since it was mapped, restarted or saved. That copy is either
all zeros or is in the *store*, where tasks save their pages. Such a page is *reloaded* into another
frame, or *waits* if no frame is free or the store is down. A page with no clean copy is *lost*. Its
owners are *harmed*, and each of them gets the fault `:lost` on touching it. Moving a page reads all of
it, so even a corrected error can turn up an unreadable frame.

## Using it
To watch a row fail, a page be reloaded and another be lost, run this in the package's folder:

```sh
stet run demo/main.stet
```

To use the package in a program of your own, run these commands, with the package's folder as PATH:

```sh
stet new baggage tool empty
cd baggage
stet add PATH airport/retire
```

Then put this in src/main.stet, and run `stet run src/main.stet`. A `Machine` is the layer on top of the
simulated memory, which is its `dram`. This one has a failing row under a task's page.

```stet
import airport/retire/geometry { Geometry, Row, Shape }
import airport/retire/machine { Machine }

fn main() {
  geometry = Geometry(Shape { banks: 2, rows: 128, columns: 512 })  // 256 frames of 4 KiB
  var machine = Machine(geometry, budget: 16)
  machine.map(task: 1, page: 7)
  machine.write(task: 1, page: 7, offset: 0, value: 42)

  machine.dram.damage(:line(:row(Row { bank: 0, row: 0 })), :corrected)
  for offset in [0, 8, 16] { _ = machine.read(task: 1, page: 7, offset: offset) }
  for outcome in machine.take_outcomes() {
    if not outcome.retired.is_empty() { Console.print("{outcome}") }
  }

  Console.print("page 7 still holds {machine.read(task: 1, page: 7)}")
}
```
```text
corrected error at bank 0, row 0, column 2: row 0 of bank 0 is failing
  moved page 7 from frame 0 to frame 2
  retired frames: 0, 1
page 7 still holds 42
```

### Restarting a lost page
A task that loses a page can go back to its last save, or to zeros, without giving up the page's number:

```stet
import airport/retire/geometry { Geometry, Shape }
import airport/retire/machine { Machine }

fn main() {
  var machine = Machine(Geometry(Shape { banks: 2, rows: 128, columns: 512 }), budget: 0)
  machine.map(task: 1, page: 7)
  machine.write(task: 1, page: 7, offset: 0, value: 42)
  machine.save(task: 1, page: 7)
  machine.write(task: 1, page: 7, offset: 0, value: 43)

  machine.dram.flip(0, :uncorrectable)
  value = machine.read(task: 1, page: 7) catch :lost {
    machine.restart(task: 1, page: 7, source: :stored)
    machine.read(task: 1, page: 7)
  }

  Console.print("page 7 holds {value}")
}
```
```text
page 7 holds 42
```
If the restart is refused, the task still owns the lost page, and can try again.

A restart from the store needs a copy that belongs to this page. It has one if it was mapped from the
store, or if any owner has saved it since it was mapped. Otherwise the restart fails with `:load_failed`.
A restart from zeros or a failed save doesn't take that copy away.

A shared page only comes back for the task that restarts it. Its other owners are *cut off*: they go on
faulting with `:lost`, so that none reads old data unawares. To use the restarted page, such a task
unmaps it, and an owner shares it again.

### Rescuing the pages that are left at risk
Once the budget is spent, a report leaves pages in faulty frames. A rescue moves them, and needs only
sound free frames to do it. In this example, a *scrub* reads a whole frame to find its errors:

```stet
import airport/retire/geometry { Geometry, Row, Shape }
import airport/retire/machine { Machine }

fn main() {
  var machine = Machine(Geometry(Shape { banks: 2, rows: 128, columns: 512 }), budget: 0)
  machine.map(task: 1, page: 7)
  machine.map(task: 2, page: 8)
  machine.write(task: 2, page: 8, offset: 0, value: 42)

  machine.dram.damage(:line(:row(Row { bank: 0, row: 0 })), :corrected)
  machine.scrub(0)
  for risk in machine.layer.pages_at_risk() {
    Console.print("page {risk.page} is at risk in frame {risk.frame}")
  }

  Console.print("{machine.rescue(limit: 1)}")
  machine.layer.raise_budget(2)
  Console.print("{machine.rescue(limit: 64)}")
}
```
```text
page 8 is at risk in frame 1
page 7 is at risk in frame 0
rescue: 1 still at risk
  moved page 8 from frame 1 to frame 2
rescue: 0 still at risk
  moved page 7 from frame 0 to frame 3
  retired frames: 0, 1
```
Each step moves the first page of the list to a sound frame, even one that's held back. Its old frame
is retired if any budget is left, and otherwise becomes free and is handed out last. If the page turns
out to be unreadable, its frame is retired whatever the budget, and it's reloaded, waits or is lost.
If no sound frame is free for a page, the rescue stops and keeps its budget. Once no page is at risk,
each step retires the lowest free faulty frame, while the budget lasts.

### The layer's calls
For a memory of your own, provide the four operations of the `Memory` port in memory.stet, as
bench/main.stet does. Then make a `Layer(geometry, budget)`, from retire.stet, and call it directly.

**Tasks use their pages through these calls.**
- `map(task, page)` gives a task a page of zeros. With `:stored`, it gives the store's copy of that page.
  `available_frames()` says how many more pages can be mapped. It leaves out the frames that are held
  back, and one for each page that waits.
- `share` adds an owner to a page, and `unmap` removes one. `end_task` unmaps all of a task's pages.
- `touch(task, page, :read)` returns the page's frame, or fails with a `Fault`. Call it for every access,
  and pass `:write` for a write.
- `save(task, page)` puts the page in the store, so that it has a clean copy.
- `restart(task, page, source)` starts a lost page again from `:zeros` or its `:stored` copy. It uses up
  one available frame, as `map` does. It fails with the first that applies of `:not_owner`, `:not_lost`,
  `:out_of_memory` and `:load_failed`. A page that's waiting isn't lost.

All tasks use one set of page numbers, and the store keeps a page's copy after it's unmapped. Any task
may map any stored page, so guarding page numbers is your job.

**Errors come in through `report(report)`.** Hand over each report before your next call, since it's
about whichever page has the frame when it arrives. The call returns an `Outcome`, which has the
diagnosis and the frames that were `retired`. It also lists the pages that were `moved`, `reloaded` or
`lost`, and those that were left `waiting` or `at_risk`. Its `harmed()` names the tasks that lost pages.

**These calls catch up after a short budget.**
- `pages_at_risk()` lists each page that's in a faulty frame, with its `frame`, its `owners` in order
  and `has_clean_copy`. Pages with no clean copy come first, and each group is in order of frame.
- `rescue(limit)` takes up to `limit` steps, and fails with `NegativeLimit` if that's below 0. It returns
  a `Rescue`, which has the same lists as an `Outcome`, and `harmed()`. In place of `at_risk` it has
  `still_at_risk`, which counts those pages in the whole memory.
- `raise_budget(extra)` adds to the budget, and holds back what's then left of it. Frames that were
  retired past the old budget count against the new one. It fails with `:out_of_range` for a negative
  number, or a budget above the number of frames. It fails with `:too_few_frames` if the budget left
  would grow by more than `available_frames()`.

NOTES.md has the finer rules.

## Limits
In this section, a *dead* row or column is one that gives uncorrectable errors.

### Where a diagnosis can be wrong
Reports can't always show what has failed, and a diagnosis is never taken back.
- **A healthy line can be condemned** by unrelated errors that happen to lie on it. Those may be flips,
  bad cells, or cells of failing lines that aren't condemned yet. If three rows fail together, and each
  is first read at column 0, that column is condemned. Errors in retired frames count too, so don't
  scrub those, or their old damage is reported as new.
- **The wrong line can be condemned** if one error completes both a row and a column, since the row wins.
- **A failing line or cell can be found late, or never,** where it meets a condemned line. Errors in that
  line's cells don't count, and nor do later errors anywhere in its frames. So a rescue from condemned
  rows can go on moving pages onto a dead column that crosses them.
- **A fault can be missed** if its errors are more than the window apart, or if 64 other cells err
  between them. So scrubbing each frame in turn finds 64 bad cells, but none of 65.

### Where a page can still be lost
- **A frame isn't tested before a page goes there.** If it has damage that nobody has read, the page's
  only copy can be moved onto it.
- **A line isn't avoided until a report condemns it.** An earlier report in a machine's queue can move a
  page onto it. So can a rescue, since the reports from its copying are only handed over afterward. A
  larger limit can therefore lose more pages than several small rescues would.
- **A restart may use a faulty frame,** if no sound one is free, and gives no warning. On a dead row, the
  page is then lost again once it's written and read.
- **A failed save can spoil the page's earlier copy,** if your `Memory` writes part of it. The layer never
  reloads from that copy, but a `map` or a `restart` with `:stored` gets it. The simulated memory never
  spoils one.
- **An owner that's cut off can't recover by itself.** Its restart is refused as `:not_lost`, since that
  would wipe a page in use. If an error loses the page again, that owner is named as harmed again, and
  may restart it, which cuts off the task that was using it.

### Where frames can run out
- **One failing line can spend the whole budget, and move no page.** If its pages have no sound frame to
  go to, the report retires the line's free frames, where a rescue would keep the budget. A clean page
  that's damaged later may then have no frame to be reloaded in.
- **The frames that are held back may all be faulty,** since a `map` or a `restart` may take the last
  sound one. A rescue then has nowhere to move a page.
- **One read can retire the whole memory.** If every free frame is on a dead column, a `Machine.read` of a
  clean page reloads it into each of them in turn.

### What it costs
- **A `Memory` can't wait,** so its store can't be a disk that's used through `io.read` and `io.save`.
- **The page table takes 40 bytes for each page number,** mapped or not. So the largest `page_count` that
  `Layer` allows, which is 2^32, would need 160 GiB.
- **Each `end_task` searches that whole table,** so ending thousands of tasks on 8 GiB takes many seconds.
- **Each rescue starts its search again,** so many small ones are slow on a large memory. On 64 GiB, moving
  472,000 pages takes about a second with a limit of 64, and a minute with a limit of 1.
- **A `Machine` keeps every outcome until you call `take_outcomes`.** Ten million of them hold 1.7 GB.

## What's proved, and what's only tested
The layer's rules are proved for every shape of memory, every setting and any order of calls to a
`Layer`. These matter most:
- A retired frame is never handed out again.
- Errors in one cell alone never condemn a line.
- After an uncorrectable error, a page is lost just if it had no clean copy. Every owner of a lost page
  faults on touching it, until that owner restarts it or gives it up.
- A page's frame holds what the page was last mapped, restarted or written with, through any moves and
  reloads.
- Corrected errors never take the number of retired frames past the budget.
- An outcome or a rescue names every page that it moved and every task that it harmed, and no others.

The proofs assume that your `Memory` does what it should, and they don't say that a diagnosis is the true
fault. `Machine` and the simulated memory, which the examples use, are only tested, and so is all of the
text that's printed. `stet prove --thorough` checks the proofs, and `stet test --thorough --scripts` runs
the tests. The rest of this section gives the details.

### What's proved
**Addresses**
- `Geometry` accepts just the shapes whose numbers are powers of two within its limits.
- Each word of the memory decodes to its own cell, in the layout that the `Shape` gives, and
  encoding undoes decoding. An address outside the memory is refused, and its report changes
  nothing.
- The frames cover the memory exactly, so the layer never hands out one that's outside it.
- The frames that are listed for a line are just those that hold one of its cells.

**Diagnosis**
- A cell or a line is found to be failing just when the history meets the thresholds. A report finds
  one fault at most, and a row comes before a column, and both before a cell. Errors in the frames of
  a line that's already condemned aren't recorded.
- Errors in a condemned line's cells never count toward another line, and that includes the error that
  condemned it. Earlier errors in other cells still do.
- The history keeps the 64 cells that were recorded last, only a report changes it, and recording
  allocates nothing.
- A line is only condemned if a different cell on it was reported earlier. So one cell alone never
  condemns a line, however often it errs.

**Retirement**
- A retired frame stays retired, no page is ever in one, and `touch` never returns one. No two pages
  have the same frame.
- A report only retires the frames of the bad cell or the condemned line, and a frame with an
  uncorrectable error. A rescue only retires faulty frames, and no other call retires any.
- The report that finds a bad cell or condemns a line retires each of its frames, unless the budget is
  spent, or the frame has a page and no sound frame is free. The page is moved to a sound frame, unless
  it turns out to be unreadable. Later corrected errors on that line retire nothing.
- No call maps, restarts or reloads a page into a frame with a known fault and leaves a sound frame free.
- A corrected error never takes the number of retired frames past the budget.
- If a sound frame is still free after a report, a short budget went first to the page in the
  reported frame, then to pages with no clean copy, then to clean pages, and only then to free frames.
  A frame with an uncorrectable error goes before them all.

**Damage**
- An uncorrectable error retires its frame, and the page there is lost just if it had no clean copy.
  Otherwise a page is only lost if a move finds it unreadable and it has no clean copy, or if it's given
  up by every owner that isn't cut off.
- A damaged page with a clean copy is reloaded at once, unless the store refused it or no frame at
  all was free. It then waits, and the first touch that finds any frame free and the store up
  reloads it, unless that task is cut off. `map` never takes a frame that a waiting page needs.
- Every owner of a lost page faults on touching it, until that owner restarts it or gives it up. The
  owners of a page that's in a frame never fault on touching it, unless they're cut off, and any other
  task always does. Only a restart cuts an owner off.

**Pages and their data**
- The frame that `touch` returns holds what the page was last mapped, restarted or written with, through
  any moves and reloads. So does the page's clean copy, while it has one.
- Touching a page for writing ends its clean copy, and only a save that the store accepted, or a
  restart, gives it another.
- `map`, `share` and `unmap` are refused just for the reasons that their faults name, and `share` also
  fails as `:lost` if either task is cut off. A page that's in a frame can be saved by any owner that
  isn't cut off, unless the memory refuses.
- Those calls and `touch` leave every other page and its owners alone, and `end_task` gives up just
  that task's shares. A report changes no page's owners, and only disturbs a page whose frame it
  retires.

**Restarts**
- A restart is refused just if the task doesn't own the page, the page isn't lost, no frame is available
  or the store can't supply the page. The fault names the first of those that applies.
- The store can't supply the page for a restart just if it refuses, or if the page wasn't mapped from it
  and hasn't been saved since it was mapped.
- A refused restart changes no page or owner, nor which frames are free or the order they're handed out in.
- After a restart, the task can use the page at once. The page holds zeros or the store's copy, as the
  task chose, and that's its clean copy. Any other owners still own it, but are cut off.
- A restart uses up one available frame. That leaves a free frame for each one left in the budget, and
  for each waiting page.
- A restart changes no other page, retires nothing, and leaves the budget and the history alone.

**Outcomes**
- An outcome lists just the frames that its report retired, and just the pages that it put in new
  frames (with both frames), left waiting or lost, each once. `harmed()` has just the owners of the
  lost pages.
- `at_risk` has just the pages that are left on the cell or line that this report found to be failing.
  It's empty for an error on a line that was condemned earlier, even if pages are still there.

**Rescues and raises**
- `pages_at_risk()` has just the pages that are in faulty frames, each once and in the order above,
  with its true frame and owners and whether it has a clean copy.
- A rescue takes pages in that order, and then free faulty frames from the lowest. It never retires a
  free frame while a page is at risk. Each frame that it empties is retired, or is free if the budget
  is spent.
- It changes no page's data, owners or clean copy. It only disturbs pages that are at risk, and moves
  them intact to sound frames unless they're unreadable. An unreadable one is lost just if it has no
  clean copy, and otherwise is reloaded unless the store refuses.
- Unless it finds a frame unreadable, it never retires past the budget, and never changes how many
  pages can be mapped.
- It takes no more steps than its limit. If it takes fewer, then either a page is at risk and no sound
  frame is free, or no page is at risk and either the budget is spent or every faulty frame is retired.
  It's refused just if the limit is negative. With a limit of 0 or less, it changes nothing.
- Its result lists just the frames that it retired, and just the pages that it put in new frames, left
  waiting or lost, each once. It names just the owners of the lost pages as harmed, and counts the
  pages still at risk.
- Only a raise changes the budget. It moves and retires nothing, and is refused just for the reasons
  above, in which case it changes nothing.

No index, conversion or `never` in the layer can panic, and nor can its arithmetic, unless a counter
overflows.

### Where the proofs stop
- They assume that your `Memory` does what memory.stet says, and contents.stet spells that out. They
  also assume that a task only uses a frame for the one access that it touched it for, that nothing
  else writes to the frames or the store, and that every uncorrectable error is reported.
- They say that a diagnosis follows the thresholds, and not that it's the true fault.
- They say that `:stored` gives a `map` or a `restart` whatever the store then holds, and not that this
  is the page's last save.
- They count the frames that are kept free for the budget and for waiting pages, and don't say that
  those are sound.
- They're about the `Layer`, and don't cover `Machine` or the simulated memory.
- They don't say that a call ends, how long it takes, or that the computer has room for the tables.

### What's only tested
- `Machine` and the simulated memory, and so that a task's `read` gives the word that it wrote. Four
  tasks take random turns with every call while cells, rows, columns and the store fail, in memories
  of 1 to 64 frames with random thresholds, budgets and numbers of pages.
- `Machine.rescue`, which hands over queued reports before and after the rescue, and then counts the
  pages at risk. Rescues, raises and the list are compared with a plain model in such random runs.
- `Machine.restart`, which hands over queued reports first. It's compared with that model too, on pages
  that are shared, lost and restarted many times.
- That the layer leaves a page's last save alone once the page is written, lost or unmapped, so that a
  `restart` or a `map` gets it back.
- That a `Machine`'s calls give the same answers if the report of a page's uncorrectable error was left
  in the memory's queue.
- That a `Machine` never loses a page to an error that was reported before it put the page in that frame.
  Random queues of reports lose just the written pages that were already in the unreadable frames.
- That the simulated memory finds and reports the same errors as a plain search of all its damage, in
  memories of random shapes. test/speed.sh checks that damage in other frames doesn't slow its calls.
- That `Geometry` lists a line's frames once and in order, and which fault it names in a bad shape.
- The order of the lists in an outcome or a rescue, their text, and the order of a page's owners.

### What's checked at run time
- An address or a frame that you give to `Geometry.frame_of`, `start_of` or the simulated memory has
  to be in the memory, and an offset that you give to `Machine` has to be in the page. Otherwise the
  call panics.
- In `Thresholds`, `repeats` and `cells` have to be from 2 to 64, and `window` can't be negative.
  Otherwise making one panics, or doesn't compile if the compiler can tell.
- Indexes and arithmetic in `Machine` and the simulated memory.

## Speed
bench/main.stet times the layer alone on a full 8 GiB memory, for which its tables take about 100 MB.
On one core of a busy x86-64 machine, it takes about:

| | |
|-|-:|
| Mapping or restarting a page | 10 ns |
| Touching pages in order, or at random | 7 ns, or 50 ns |
| A report that changes nothing | 30 to 250 ns |
| Condemning a column of 65,536 frames, apart from copying its pages | 15 ms |
| Ending a task | 17 ms |
| Listing the 62,000 pages that such a column leaves at risk | 7 ms |
| A rescue of 64 steps, apart from copying | 0.05 ms |
| A rescue that can do nothing | 10 ns |

checks/speed.stet times the simulated memory, where a call only pays for the damage in the frames that it
uses. Scrubbing all of 1 GiB takes about 10 ms, with one bad cell or with 500.

## Where things are
- retire.stet has the `Layer`, and its first comment lists the files that are its parts. Each term that
  its claims use is defined in terms.stet.
- The layer keeps its state in pages.stet, frames.stet, owners.stet and history.stet, and decodes
  addresses in geometry.stet. It reaches the memory through contents.stet.
- machine.stet puts the layer on top of the memory in simulated.stet.
- Each .tests file is named for what it tests. They share helpers.tests, and the plain models in
  model.tests. runs.tests holds the whole machine to one of those models in random runs.
