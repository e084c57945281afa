# Notes

## Open questions about the spec
- **Does the budget apply to uncorrectable errors?** Here such a frame counts against the budget, but
  is retired even when the budget is spent. The other reading would hand out a frame that has already
  destroyed data. So the number of retired frames can pass the budget, but only in this way. It can
  pass it by a lot: if every free frame is on a dead column, one `Machine.read` of a clean page
  reloads it into each of them in turn, and retires them all.
- **What if a line has more frames than the budget has left?** Here the rest of the budget is spent on
  it, starting where the harm would be greatest. One failing column can therefore use up a small budget.
- **How much evidence makes a fault?** The spec only says that one corrected error isn't enough for a
  row. The defaults are two errors for a cell and three different cells for a line, within a day.
- **Should a page that's at risk be moved later?** Here it isn't. If no sound frame is free when its
  line is condemned, the budget goes to the line's free frames. The alternative is to keep that budget,
  and move the page once a sound frame is freed.
- **Should the output name every page that's in a faulty frame?** Here `at_risk` is only about that
  report's cell or line. Once the sound frames run out, a page that's mapped or reloaded into a frame
  with an earlier fault isn't listed. The alternatives are to list it, or to refuse such frames.
- **Should another page be evicted so that a damaged clean one can be reloaded?** Here none is. With
  the budget spent and no frame free, its owners fault until one is, and aren't listed as harmed.
- **May any task map any stored page?** Here all tasks use one set of page numbers, and the store keeps
  a page's copy after it's unmapped, for whichever task maps that number with `:stored`. The
  alternative is to record who may have each copy.

## Rules that must always hold
1. A retired frame is never handed out again, and no page stays in one.
2. A single corrected error never condemns a whole row or column, however often that one cell repeats it.
3. After an uncorrectable error, a page with a clean copy is reloaded. Otherwise every owner faults on
   touching it, and no other task is harmed.
4. A task reads what was last written to its page, or faults. It never gets stale or someone else's data.
5. Corrected errors never take the number of retired frames past the budget.
6. The error history stays the same small size, however many reports arrive.
7. The output names every page that was moved and every task that was harmed, and no others.

## Other rules that a user would notice
- A cell is one 8-byte word. Errors in different bytes of it are repeats of one cell.
- Uncorrectable errors count as evidence of a failing line, as corrected ones do, even in a frame
  that's already retired. Errors in the frames of a condemned line don't.
- If one error completes both a row and a column, the row is condemned. The column's next error
  condemns the column.
- Reports may come out of order. A cell is remembered by the time on its last report, even if an
  earlier one had a later time. It counts toward a new report if that time is within the window,
  either way. So a late report can delay a diagnosis, or join errors that are two windows apart.
- A short budget goes first to the page in the frame that was reported, then to pages with no clean
  copy, then to clean pages, and then to free frames, of which the reported one is first. A page is
  only moved to a frame with no known fault.
- If no sound frame is free, an endangered page stays where it is and is listed as `at_risk`.
- An endangered frame that the budget can't cover stays in service. Its page is listed as `at_risk`,
  and once it's free, it's handed out only when no sound frame is.
- If a move finds that a page is unreadable, that page is reloaded or lost, as after an uncorrectable
  error. So a corrected error's outcome can name harmed tasks.
- A page that was never written has a clean copy, which is zeros.
- If a damaged clean page has no frame to go to, or the store fails, it waits. Each touch tries the
  reload again, and fails with `out_of_memory` or `load_failed` until it works. `map` leaves a free
  frame for each page that waits, so `available_frames()` doesn't count those.
- If `Machine.save` finds damage, it saves the reloaded page or faults as a read would. `Layer.save`
  fails with `save_failed`, and can be tried again once the error has been reported.
- A lost page can't be shared or saved. Its number can be mapped again once every owner has unmapped it.
- A `Memory` may spoil a page's earlier copy in a save that fails. The layer never reloads from that
  copy, but a later `map` with `:stored` gets whatever the store supplies.
- A `Machine` keeps every outcome until `take_outcomes` is called.
- A report is about whichever page has that frame when it reaches the layer. A `Machine` hands over any
  queued reports before it maps, reads, writes or saves, but `machine.layer`'s own calls don't.
- A report with an address outside the memory is refused, and changes nothing.
