// What the layer made of one error report, and what it did then or in a rescue.

pub module

import ./geometry { Cell, Frame }
import ./memory { Page, Severity }
import ./history
import ./owners

pub type Diagnosis = history.Diagnosis
pub type Task = owners.Task

pub data Move { page: Page, from: Frame, to: Frame }
pub data Loss { page: Page, owners: List<Task> }

pub data Outcome {
  cell: Cell,
  severity: Severity,
  diagnosis: Diagnosis,
  retired: List<Frame> = [],
  // Pages that were copied, intact, out of endangered frames.
  moved: List<Move> = [],
  // Pages that had to stay in endangered frames, for want of budget or of a sound frame.
  at_risk: List<Page> = [],
  // Pages that were damaged, and were restored in a new frame from their clean copies.
  reloaded: List<Move> = [],
  // Damaged pages whose clean copies couldn't be loaded yet. Each touch tries again.
  waiting: List<Page> = [],
  // Damaged pages that had no clean copy.
  lost: List<Loss> = [],
}

// Returns the owners of the pages that were lost, each once and in order.
pub fn Outcome.harmed(self) -> List<Task> {
  claim every task: Task {
    result.has(task) == any loss in @lost { loss.owners.has(task) }
  }

  owners_of(@lost)
}

// The first line gives the error and its diagnosis. Each of the others says one thing that was
// done.
Outcome is Shown {
  fn text(self) -> Text {
    finding = match @diagnosis {
      :isolated => "no pattern yet"
      :cell => "the cell is bad"
      :line(line) => "{line} is failing"
      :known_line => "its frame is on a line that's known to be failing"
    }

    "{@severity.name} error at {@cell}: {finding}{@actions().lines(@at_risk)}"
  }
}

// What one rescue did. The lists are as in an Outcome.
pub data Rescue {
  retired: List<Frame> = [],
  moved: List<Move> = [],
  reloaded: List<Move> = [],
  waiting: List<Page> = [],
  lost: List<Loss> = [],
  // How many pages are still in faulty frames, in the whole memory.
  still_at_risk: Size,
}

// Returns the owners of the pages that were lost, each once and in order.
pub fn Rescue.harmed(self) -> List<Task> {
  claim every task: Task {
    result.has(task) == any loss in @lost { loss.owners.has(task) }
  }

  owners_of(@lost)
}

Rescue is Shown {
  fn text(self) -> Text {
    "rescue: {@still_at_risk} still at risk{@actions().lines([])}"
  }
}

// What the layer has done so far in one call. The lists are as in an Outcome.
internal data Actions {
  retired: List<Frame> = [],
  moved: List<Move> = [],
  reloaded: List<Move> = [],
  waiting: List<Page> = [],
  lost: List<Loss> = [],
}

internal fn Outcome.actions(self) -> Actions {
  Actions { retired: @retired, moved: @moved, reloaded: @reloaded, waiting: @waiting, lost: @lost }
}

internal fn Rescue.actions(self) -> Actions {
  Actions { retired: @retired, moved: @moved, reloaded: @reloaded, waiting: @waiting, lost: @lost }
}

fn Actions.lines(self, at_risk: [Page]) -> Text {
  var out = ""
  for move in @moved { out.add("\n  moved {move}") }
  for move in @reloaded { out.add("\n  reloaded {move}") }
  for page in @waiting { out.add("\n  page {page} is waiting to be reloaded") }
  for page in at_risk { out.add("\n  page {page} is still at risk") }
  for loss in @lost { out.add("\n  lost page {loss.page}") }
  if not @retired.is_empty() { out.add("\n  retired frames: {listed(@retired.sorted())}") }
  if not @lost.is_empty() { out.add("\n  harmed tasks: {listed(owners_of(@lost))}") }
  out
}

Move is Shown {
  fn text(self) -> Text { "page {@page} from frame {@from} to frame {@to}" }
}

fn owners_of(lost: [Loss]) -> List<Task> {
  var tasks = lost.flat_map(loss => copy loss.owners)
  tasks.sort()
  tasks.dedup()
  tasks
}

fn listed<T: Shown>(items: [T]) -> Text { items.map(item => "{item}").join(", ") }
