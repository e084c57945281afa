// What the layer made of one error report, and what it did.

pub module

import ./geometry { Cell, Frame }
import ./memory { Page, Severity }
import ./history
import ./owners

pub type Diagnosis = history.Diagnosis
pub type Task = owners.Task

pub data Move { page: Page, from: Frame, to: Frame }
pub data Loss { page: Page, owners: List<Task> }

pub data Outcome {
  cell: Cell,
  severity: Severity,
  diagnosis: Diagnosis,
  retired: List<Frame> = [],
  // Pages that were copied, intact, out of endangered frames.
  moved: List<Move> = [],
  // Pages that had to stay in endangered frames, for want of budget or of a sound frame.
  at_risk: List<Page> = [],
  // Pages that were damaged, and were restored in a new frame from their clean copies.
  reloaded: List<Move> = [],
  // Damaged pages whose clean copies couldn't be loaded yet. Each touch tries again.
  waiting: List<Page> = [],
  // Damaged pages that had no clean copy.
  lost: List<Loss> = [],
}

// Returns the owners of the pages that were lost, each once and in order.
pub fn Outcome.harmed(self) -> List<Task> {
  var tasks = @lost.flat_map(loss => copy loss.owners)
  tasks.sort()
  tasks.dedup()
  tasks
}
