# Notes

## Open questions about the spec
- **Does the budget apply to uncorrectable errors?** Here such a frame counts against the budget, but
  is retired even when the budget is spent. The other reading would hand out a frame that has already
  destroyed data. So the number of retired frames can pass the budget, but only in this way.
- **What if a line has more frames than the budget has left?** Here the rest of the budget is spent on
  it, starting where the harm would be greatest. One failing column can therefore use up a small budget.
- **How much evidence makes a fault?** The spec only says that one corrected error isn't enough for a
  row. The defaults are two errors for a cell and three different cells for a line, within a day.

## Rules that must always hold
1. A retired frame is never handed out again, and no page stays in one.
2. A single corrected error never condemns a whole row or column, however often that one cell repeats it.
3. After an uncorrectable error, a page with a clean copy is reloaded. Otherwise every owner faults on
   touching it, and no other task is harmed.
4. A task reads what was last written to its page, or faults. It never gets stale or someone else's data.
5. Corrected errors never take the number of retired frames past the budget.
6. The error history stays the same small size, however many reports arrive.
7. The output names every page that was moved and every task that was harmed, and no others.
