# Reviews

## 2027-01-08, at df02861
I tried these through callers that aren't committed:
- The ticket's eight cases, which all pass, and restarts of shared pages and reused page numbers.
- Faults with a known answer, alone and together, the edge of the window, and extreme times.
- 20,000 random runs of 600 steps, with reports left in the queue. No read gave wrong data, and no task
  that had faulted on a lost page could read it again without restarting or unmapping it.
- Memories of 8 and 64 GiB, a page with 100,000 owners, and the gaps that README.md and NOTES.md name.

I found two bugs. Unless it says otherwise, each case is a `Machine` with 2 banks, 128 rows, 512 columns
and the default thresholds.

### Bug 1: a failing row is taken for a failing column, which spends the budget on healthy frames
**Input.** Budget 16. Task 1 maps pages 0 to 199 in order, and writes 42 to each. For rows 10, 50 and 90
of bank 0 in turn, add an hour to `dram.now`, `damage` the row as `:corrected`, and `machine.scrub` each
frame that isn't retired, in order.

**Right answer.** Three rows are failing, and no column is. Frames 20, 21, 100, 101, 180 and 181 are
retired, 10 of the budget is left, and no page is at risk. SPEC.md asks the layer to recognize failing
rows and columns, and it does give this answer if the rows fail 25 hours apart.

**What it did.** At row 90's first error, it says "column 0 of bank 0 is failing". That column's only
other errors are in the two rows that were already condemned and retired. Half of the memory counts as
faulty from then on, 11 healthy frames are retired, the budget is gone, and 89 pages are at risk. Page
181, which really is on row 90, stays there even after `rescue(1000)`. When that row turns
uncorrectable, the page is lost. With the rows 25 hours apart, it still reads 42.

It happens the other way around too. With 1,024 columns and budget 300, damage columns 5 and 300 of bank
0 as `:corrected`, and scrub as above, which retires both. One corrected `flip` at bank 0, row 1, column
900 then condemns the healthy row 1. SPEC.md says "A single corrected error never condemns a whole row."

Both meet the letter of README.md's rule of three cells, and so the claims. I count this as a bug since
the answer about the memory is wrong, and it costs a page that the budget would have covered.

### Bug 2: queued reports lose a page that was never damaged
**Input.** Budget 4. Task 1 maps page 0, and writes 42. `damage` the cell at bank 0, row 0, column 3 as
`:corrected`, and `flip` address 4096, in the free frame 1, as `:uncorrectable`. Call `dram.read` on
addresses 24, 24 and 4096, and then `machine.read(1, 0)`.

**Right answer.** 42, with nobody harmed. The uncorrectable error was in a frame that nobody owned, and
was reported before any page went there. NOTES.md's rule 3 says that no other task is harmed, and
README.md says that a `Machine` gives the same answers if a report was left in the queue. It does give
42 if `machine.rescue(0)` hands over each report after its read.

**What it did.** The read faults as `lost`. While it hands over the queue, the machine moves the page
intact to frame 1, and then loses it to the older report, naming task 1 as harmed. NOTES.md warns that a
late report hits the frame's next page, but here the caller made no call on the layer in between.

### For the owner to decide
README.md or NOTES.md allows each of these. I saw each happen, and each could hurt a user.
1. **A restart can give a task someone else's data.** Task 1 saves 42 in page 0, and ends. Task 2 maps
   page 0 from zeros, writes 7, never saves, and loses it. Its restart from the store succeeds, and it
   reads 42. With an unused number, that restart is refused, as in the ticket's case 4.
2. **A restart can give half of a failed save.** With a `Memory` whose failed save writes half the page,
   save (42, 42), fail to save (43, 43), and lose the page. The restart succeeds with (43, 42).
3. **One read can retire the whole memory.** With 1 bank, 256 rows and budget 4, map a page and damage
   column 0 as `:uncorrectable`. One read at offset 0 retires all 256 frames, and fails as `out_of_memory`.
4. **A shared page's second owner can't recover by itself.** After task 1's restart, task 2's read fails
   as `lost` and its restart as `not_lost`, so README.md's recipe fails for it. If the page is lost
   again, task 2 is named as harmed again, and can restart it from zeros, which locks task 1 out.
5. **The frames that are held back may all be faulty.** In the ticket's case 7, also unmap page 20 and
   raise the budget by 2 before the restart. The restart takes frame 20, the last sound one, so a rescue
   then has nowhere to move page 0.
6. **A restart may go straight back to a dead row, with no warning.** Budget 0, and all 256 pages
   written. Damage row 0 as `:uncorrectable`, scrub frame 0, and unmap page 1. Page 0's restart and a
   write both succeed, and the next read faults as `lost`.
7. **Many small rescues are slow on a large memory.** On 64 GiB, one `Layer.rescue` moves 472,000 pages
   in 0.07 s. That takes 0.9 s in all with a limit of 64, and 54 s with a limit of 1.
