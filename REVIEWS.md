# Reviews

## 2027-01-08, at df02861
I tried these through callers that aren't committed:
- The ticket's eight cases, which all pass, and restarts of shared pages and reused page numbers.
- Faults with a known answer, alone and together, the edge of the window, and extreme times.
- 20,000 random runs of 600 steps, with reports left in the queue. No read gave wrong data, and no task
  that had faulted on a lost page could read it again without restarting or unmapping it.
- Memories of 8 and 64 GiB, a page with 100,000 owners, and the gaps that README.md and NOTES.md name.

I found two bugs. Unless it says otherwise, each case is a `Machine` with 2 banks, 128 rows, 512 columns
and the default thresholds.

### Bug 1: a failing row is taken for a failing column, which spends the budget on healthy frames
**Input.** Budget 16. Task 1 maps pages 0 to 199 in order, and writes 42 to each. For rows 10, 50 and 90
of bank 0 in turn, add an hour to `dram.now`, `damage` the row as `:corrected`, and `machine.scrub` each
frame that isn't retired, in order.

**Right answer.** Three rows are failing, and no column is. Frames 20, 21, 100, 101, 180 and 181 are
retired, 10 of the budget is left, and no page is at risk. SPEC.md asks the layer to recognize failing
rows and columns, and it does give this answer if the rows fail 25 hours apart.

**What it did.** At row 90's first error, it says "column 0 of bank 0 is failing". That column's only
other errors are in the two rows that were already condemned and retired. Half of the memory counts as
faulty from then on, 11 healthy frames are retired, the budget is gone, and 89 pages are at risk. Page
181, which really is on row 90, stays there even after `rescue(1000)`. When that row turns
uncorrectable, the page is lost. With the rows 25 hours apart, it still reads 42.

It happens the other way around too. With 1,024 columns and budget 300, damage columns 5 and 300 of bank
0 as `:corrected`, and scrub as above, which retires both. One corrected `flip` at bank 0, row 1, column
900 then condemns the healthy row 1. SPEC.md says "A single corrected error never condemns a whole row."

Both meet the letter of README.md's rule of three cells, and so the claims. I count this as a bug since
the answer about the memory is wrong, and it costs a page that the budget would have covered.

### Bug 2: queued reports lose a page that was never damaged
**Input.** Budget 4. Task 1 maps page 0, and writes 42. `damage` the cell at bank 0, row 0, column 3 as
`:corrected`, and `flip` address 4096, in the free frame 1, as `:uncorrectable`. Call `dram.read` on
addresses 24, 24 and 4096, and then `machine.read(1, 0)`.

**Right answer.** 42, with nobody harmed. The uncorrectable error was in a frame that nobody owned, and
was reported before any page went there. NOTES.md's rule 3 says that no other task is harmed, and
README.md says that a `Machine` gives the same answers if a report was left in the queue. It does give
42 if `machine.rescue(0)` hands over each report after its read.

**What it did.** The read faults as `lost`. While it hands over the queue, the machine moves the page
intact to frame 1, and then loses it to the older report, naming task 1 as harmed. NOTES.md warns that a
late report hits the frame's next page, but here the caller made no call on the layer in between.

### For the owner to decide
README.md or NOTES.md allows each of these. I saw each happen, and each could hurt a user.
1. **A restart can give a task someone else's data.** Task 1 saves 42 in page 0, and ends. Task 2 maps
   page 0 from zeros, writes 7, never saves, and loses it. Its restart from the store succeeds, and it
   reads 42. With an unused number, that restart is refused, as in the ticket's case 4.
2. **A restart can give half of a failed save.** With a `Memory` whose failed save writes half the page,
   save (42, 42), fail to save (43, 43), and lose the page. The restart succeeds with (43, 42).
3. **One read can retire the whole memory.** With 1 bank, 256 rows and budget 4, map a page and damage
   column 0 as `:uncorrectable`. One read at offset 0 retires all 256 frames, and fails as `out_of_memory`.
4. **A shared page's second owner can't recover by itself.** After task 1's restart, task 2's read fails
   as `lost` and its restart as `not_lost`, so README.md's recipe fails for it. If the page is lost
   again, task 2 is named as harmed again, and can restart it from zeros, which locks task 1 out.
5. **The frames that are held back may all be faulty.** In the ticket's case 7, also unmap page 20 and
   raise the budget by 2 before the restart. The restart takes frame 20, the last sound one, so a rescue
   then has nowhere to move page 0.
6. **A restart may go straight back to a dead row, with no warning.** Budget 0, and all 256 pages
   written. Damage row 0 as `:uncorrectable`, scrub frame 0, and unmap page 1. Page 0's restart and a
   write both succeed, and the next read faults as `lost`.
7. **Many small rescues are slow on a large memory.** On 64 GiB, one `Layer.rescue` moves 472,000 pages
   in 0.07 s. That takes 0.9 s in all with a limit of 64, and 54 s with a limit of 1.

## 2027-01-08, at 33a4f9f
I looked where the review above didn't, from a project that imports the package and isn't committed:
- README.md's three programs print what it shows, and `stet prove deps` passes there.
- One failing cell, row or column in each of 30,000 random memories, with varied shapes, bursts, page
  sizes, bank hashing and thresholds. Each was full, with just enough budget. Every run retired just the
  frames that I'd worked out separately, condemned no other line, and kept each page's data.
- One rescue with different limits, many bad cells at once, and the simulated memory at 8 GiB.
- The gaps in NOTES.md that the review above doesn't list.

I found two more bugs, and the numbers go on from those above. Unless it says otherwise, each case is a
`Machine` with 2 banks, 128 rows, 512 columns and the default thresholds, task 1 maps the pages in order
and writes 42 to each, and lines are in bank 0. A *patrol* calls `machine.scrub` on each frame that isn't
retired, in order.

### Bug 3: a scrub loses an undamaged page if reports are queued
**Input.** Budget 4, and page 0. `damage` the cell at bank 0, row 0, column 3 as `:corrected`, and `flip`
address 4096, in the free frame 1, as `:uncorrectable`. Call `dram.read(24)` twice, then
`machine.scrub(1)`, and then `machine.read(1, 0)`.

**Right answer.** 42. The flip was in a frame that nobody owned, so by NOTES.md's rule 3 it harms no task.
README.md says that a `Machine`'s calls give the same answers if a report was left in the queue, and it
does read 42 if `machine.rescue(0)` hands over the two reports before the scrub.

**What it did.** The read faults as `lost`. This is close to bug 2, but here the caller leaves only
corrected reports in the queue, and the uncorrectable one comes from the machine's own call. So check
both inputs after a fix.

### Bug 4: a few hundred bad cells make a patrol of the simulated memory take minutes
**Input.** 16 banks, 65,536 rows and 1,024 columns, which is README.md's 8 GiB. Budget 1,000, and no
pages. For each i below 500, `damage` the cell at bank 0, row i, column i as `:corrected`. Patrol once,
in a program from `stet build`.

**Right answer.** 500 reports in about 5 s, which is what the patrol takes with one bad cell or none.
Only 500 of its billion words have an error.

**What it did.** It gave the 500 reports after 361 s. Other calls also slow down for damage in frames
that they never use. Condemning a column of a half-full memory takes 0.1 s, or 16 s with 1,000 bad cells
elsewhere. Mapping 2^20 pages takes 0.02 s, or 11 s with 10,000 unread flips elsewhere.

### For the owner to decide
The documents allow each of these. I saw each happen, and each could hurt a user.

8. **A larger limit makes a rescue lose more pages.** Budget 0, and pages 0 to 19. For each frame f of
   0, 2, 4, 7, 9, 11 and 13, damage its word f + 1 as `:corrected`, and scrub it twice. Damage column 0
   as `:uncorrectable`, and rescue until no page is at risk. Pages 7 and 11 aren't on that column, and
   with a limit of 1 they still read 42. With 64, they're moved onto it and lost, although that rescue's
   first three copies had already failed on it. Those reports are only handed over afterward.
9. **A dead column goes unnoticed if its errors are on condemned rows.** Budget 0, and pages 0 to 19.
   Condemn rows 0 to 3, 25 hours apart, and damage column 256 as `:uncorrectable`. Eight rescues of one
   step lose pages 1, 3, 5 and 7 to it, and end with no page at risk. But they've moved the undamaged
   pages 2 and 6 onto that column, the last after three such errors, and both fault as `lost`.
10. **Corrected errors can use up every spare, and move no page.** With 256 columns, a column crosses
    every frame. Budget 16, pages 0 to 111, and page 50 saved. Damage column 5 as `:corrected`, and
    scrub frames 0 to 2, which retires all 16 spares. After an uncorrectable flip in page 50, its read
    fails as `out_of_memory`. Without the column's errors, it's reloaded and reads 42.
11. **With 65 bad cells, a patrol finds none.** Budget 100, and pages 0 to 99. For each i below 65, damage
    row i, column i as `:corrected`. A hundred patrols, a minute apart, give 6,500 reports, retire
    nothing and list no page at risk. With 64 such cells, all 64 frames are retired.
12. **Old errors in retired frames can condemn a healthy column.** Budget 16, and pages 0 to 199. Flip
    column 5 as `:uncorrectable` in row 10, and 100 days later in row 50, with a patrol after each. After
    100 more days, scrub every frame, retired or not. One corrected flip at row 90, column 5 and a patrol
    then spend the budget, and leave 84 pages at risk. Without that scrub, 14 of the budget is left.
13. **A spare isn't checked before a page's only copy goes there.** Budget 4, and page 0. Damage a cell
    of the free frame 1 as `:uncorrectable`, and one of frame 0 as `:corrected`. Two reads of the second
    cell move the page to frame 1, and its next save faults as `lost`.
14. **Memory and time can grow a lot.** Ten million reads of a bad cell with budget 0 hold 1.7 GB of
    outcomes until they're taken. A `page_count` of 2^26 takes 2.5 GB with nothing mapped, so the allowed
    2^32 would need about 160 GB. On 8 GiB, ending 10,000 tasks of one page each takes 28 s.
15. **A `Memory` can't wait for its store.** memory.stet suggests a disk, but one that uses `io.read` and
    `io.save` doesn't compile. The compiler suggests file calls that block the core, which I didn't try.
