# Notes

## Open questions about the spec
None.

## Rules that must always hold
1. A retired frame is never handed out again, and no page stays in one.
2. A single corrected error never condemns a whole row or column, however often that one cell repeats it.
3. After an uncorrectable error, a page with a clean copy is reloaded. Otherwise every owner faults on
   touching it, until that owner itself restarts it, and no other task is harmed.
4. A task reads what was last written to its page, or faults. It never gets stale or someone else's data.
   Only its own restart takes its page back to zeros or to its copy in the store.
5. Corrected errors never take the number of retired frames past the budget.
6. The error history stays the same small size, however many reports arrive.
7. The output names every page that was moved and every task that was harmed, and no others.
8. A rescue changes no page's data, owners or clean copy, and harms nobody, except the owners of an
   unreadable page with no clean copy.
9. Unless it finds a frame unreadable, a rescue never retires past the budget, and never changes how
   many pages can be mapped.
10. A rescue that stops short of its limit leaves no page at risk while a sound frame is free.
11. A refused restart changes nothing.
12. A restart changes no other page, and never takes a frame that's held back or that a waiting page
    needs. It retires nothing, and leaves the budget and the error history alone.
13. A restart never gives a task what an earlier page of that number saved, unless its page was mapped
    from the store.
14. Errors in a condemned line's cells never help to condemn another line.
15. The simulated machine never loses a page to an error that was reported before it put the page in
    that frame.

## Other rules that a user would notice
- A cell is one 8-byte word. Errors in different bytes of it are repeats of one cell.
- Uncorrectable errors count as evidence of a failing line, as corrected ones do, even in a frame
  that's already retired. Errors in the frames of a condemned line don't.
- If one error completes both a row and a column, the row is condemned. That error then no longer
  counts toward the column.
- A condemned line's cells keep their places in the history, until newer cells push them out.
- Reports may come out of order. A cell is remembered by the time on its last report, even if an
  earlier one had a later time. It counts toward a new report if that time is within the window,
  either way. So a late report can delay a diagnosis, or join errors that are two windows apart.
- An unreadable frame counts against the budget, but is retired even when the budget is spent. If
  every free frame is on a dead column, one `Machine.read` of a clean page retires them all.
- One failing line may spend the whole budget.
- In a report, a short budget goes first to the page in the frame that was reported, then to pages with
  no clean copy, then to clean pages, and then to free frames, of which the reported one is first. A
  page is only moved to a frame with no known fault.
- If no sound frame is free, an endangered page stays where it is and is listed as `at_risk`. The
  report then spends the budget on the line's free frames, where a rescue would keep it.
- An endangered frame that the budget can't cover stays in service. Its page is listed as `at_risk`,
  and once it's free, it's handed out only when no sound frame is.
- An outcome's `at_risk` is only about that report's cell or line. `pages_at_risk()` names every page
  in a faulty frame, even one that was mapped or reloaded there later.
- A page at risk is only moved by a rescue or a new diagnosis, and not because a frame is freed or the
  budget is raised.
- A raise that's both a bad number and too much for the available frames is refused as a bad number.
- If a move finds that a page is unreadable, that page is reloaded or lost, as after an uncorrectable
  error. So a corrected error's outcome can name harmed tasks.
- A page that hasn't been written since it was mapped or restarted has a clean copy, which is what it
  started from.
- If a damaged clean page has no frame to go to, or the store fails, it waits. Each touch tries the
  reload again, and fails with `out_of_memory` or `load_failed` until it works. `map` leaves a free
  frame for each page that waits, so `available_frames()` doesn't count those. No page is evicted to
  make room, and the owners of a page that waits aren't listed as harmed.
- If `Machine.save` finds damage, it saves the reloaded page or faults as a read would. `Layer.save`
  fails with `save_failed`, and can be tried again once the error has been reported.
- A lost page can't be shared or saved. Its number can be mapped again once every owner has unmapped it.
- An owner that's cut off gets `lost` if it touches, saves or shares the page, and so does a task that
  shares the page with it. Its own restart is refused as `not_lost`, since that would wipe a page in use.
- If only owners that are cut off are left, the page's frame is freed and the page is lost again. Any
  owner may restart a page that's lost again, whether that way or by another error.
- An owner that's cut off is still listed among the page's owners, so it's named as harmed if an error
  loses the page again.
- A `Memory` may spoil a page's earlier copy in a save that fails. The layer never reloads from that
  copy, but a later `map` or `restart` with `:stored` gets whatever the store supplies.
- A `Machine` keeps every outcome until `take_outcomes` is called.
- A report is about whichever page has that frame when it reaches the layer. A `Machine` hands over any
  queued reports before it maps, restarts, reads, writes, saves or rescues, even if it then refuses the
  call, but `machine.layer`'s own calls don't. A scrub reads its frame first, and then hands over all of
  the reports.
- While a `Machine` hands over its queue, a frame with an uncorrectable error anywhere in that queue
  counts as faulty. No page is moved there, even if it has to stay at risk. If no sound frame is free,
  a clean page may be reloaded there, and that frame's report then reloads it again or leaves it waiting.
- A line isn't avoided until its report condemns it. So an earlier report can move a page into a dead
  line's frame that has had no report of its own, and the page is lost when that frame is read.
- What the reports before and after a `Machine.rescue` did is in `take_outcomes()`, and not in the
  rescue's lists. The errors that its copying turns up count as evidence, as any others do.
- `Machine.rescue` counts the pages still at risk after it has handed over those reports. Pages that
  they put at risk are left for the next rescue, even if this one stopped short of its limit.
- A report with an address outside the memory is refused, and changes nothing.
