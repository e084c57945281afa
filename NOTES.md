# Notes

## Rules that must always hold
1. A retired frame is never handed out again, and no page stays in one.
2. A single corrected error never condemns a whole row or column, however often that one cell repeats it.
   Errors in a condemned line's cells never help to condemn another line.
3. After an uncorrectable error, a page with a clean copy is reloaded. Otherwise every owner faults on
   touching it, until that owner itself restarts it, and no other task is harmed.
4. A task reads what was last written to its page, or faults. It never gets stale or someone else's data.
   Only its own restart takes its page back to zeros or to its copy in the store, and that copy is never
   an earlier page's save, unless this page was mapped from the store.
5. Only an unreadable frame takes the number of retired frames past the budget. Corrected errors never
   do, and nor does a rescue that finds every frame readable.
6. The error history stays the same small size, however many reports arrive.
7. The output names every page that was moved and every task that was harmed, and no others.
8. A rescue changes no page's data, owners or clean copy, and harms nobody, except the owners of an
   unreadable page with no clean copy. Unless it finds a frame unreadable, it never changes how many pages
   can be mapped. If it stops short of its limit, it leaves no page at risk while a sound frame is free.
9. A restart changes no other page, and never takes a frame that's held back or that a waiting page
   needs. It retires nothing, and leaves the budget and the error history alone. A refused restart
   changes nothing.
10. The simulated machine never loses a page to an error that was reported before it put the page in
    that frame.

## Other rules that a user would notice
- Uncorrectable errors count as evidence of a failing line, as corrected ones do, and so do the errors
  that a rescue's copying turns up.
- A condemned line's cells keep their places in the history, until newer cells push them out.
- Reports may come out of order. A cell is remembered by the time on its last report, even if an
  earlier one had a later time. It counts toward a new report if that time is within the window,
  either way. So a late report can delay a diagnosis, or join errors that are two windows apart.
- Of the free frames on a failing line, the one that was reported is the first to be retired.
- A page at risk is only moved by a rescue or a new diagnosis, and not because a frame is freed or the
  budget is raised.
- A raise that's both a bad number and too much for the available frames is refused as a bad number.
- A touch of a waiting page fails with `out_of_memory` or `load_failed` until the reload works. No other
  page is evicted to make room, and the owners of a page that waits aren't listed as harmed.
- If `Machine.save` finds damage, it saves the reloaded page or faults as a read would. `Layer.save`
  fails with `save_failed`, and can be tried again once the error has been reported.
- A lost page can't be shared or saved. Its number can be mapped again once every owner has unmapped it.
- An owner that's cut off can't save the page, but is still listed among its owners. If only such owners
  are left, the page's frame is freed and the page is lost again, so any of them may restart it.
- A `Machine` hands over the memory's queue of reports before it maps, restarts, reads, writes, saves or
  rescues, even if it then refuses the call, but `machine.layer`'s own calls don't. A scrub reads its
  frame first, and then hands over the queue.
  - Meanwhile, a frame with an uncorrectable error anywhere in the queue counts as faulty. No page is
    moved there, even if it has to stay at risk. If no sound frame is free, a clean page may be reloaded
    there, and that frame's report then reloads it again or leaves it waiting.
  - What the reports before and after a rescue did is in `take_outcomes()`, and not in the rescue's lists.
    Pages that the later ones put at risk are counted, but are left for the next rescue, even if this one
    stopped short of its limit.
