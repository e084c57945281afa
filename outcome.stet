// What the layer made of one error report, and what it did then or in a rescue.

pub module

import ./geometry { Cell, Frame }
import ./memory { Page, Severity }
import ./history
import ./owners

pub type Diagnosis = history.Diagnosis
pub type Task = owners.Task

pub data Move { page: Page, from: Frame, to: Frame }
pub data Loss { page: Page, owners: List<Task> }

// What one rescue did.
pub data Rescue {
  retired: List<Frame> = [],
  // Pages that were copied, intact, out of faulty frames.
  moved: List<Move> = [],
  // Pages that were damaged, and were restored in a new frame from their clean copies.
  reloaded: List<Move> = [],
  // Damaged pages whose clean copies couldn't be loaded yet. Each touch tries again.
  waiting: List<Page> = [],
  // Damaged pages that had no clean copy.
  lost: List<Loss> = [],
  // How many pages are still in faulty frames, in the whole memory.
  still_at_risk: Size,
}

// What the layer has done so far in a report or a rescue. Both take the same steps, so both fill in
// a Rescue's five lists. Only a rescue goes on to set the count.
internal type Actions = Rescue

internal fn no_actions() -> Actions { Actions { still_at_risk: 0 } }

// What one report showed, and what the layer did about it.
//
// Callers write `outcome.moved` and `outcome.harmed()`, and a record can't lend its fields to
// another. So this repeats a Rescue's lists and `harmed`, and only `of` and `actions` convert them.
pub data Outcome {
  cell: Cell,
  severity: Severity,
  diagnosis: Diagnosis,
  retired: List<Frame> = [],
  moved: List<Move> = [],
  // Pages that had to stay in endangered frames, for want of budget or of a sound frame.
  at_risk: List<Page> = [],
  reloaded: List<Move> = [],
  waiting: List<Page> = [],
  lost: List<Loss> = [],
}

internal inline fn Outcome.of(
  cell: Cell,
  severity: Severity,
  diagnosis: Diagnosis,
  take done: Actions,
  take at_risk: List<Page>,
) -> Outcome {
  Actions { retired, moved, reloaded, waiting, lost, .. } = take done
  Outcome { cell, severity, diagnosis, retired, moved, at_risk, reloaded, waiting, lost }
}

internal fn Outcome.actions(self) -> Actions {
  Actions {
    retired: @retired,
    moved: @moved,
    reloaded: @reloaded,
    waiting: @waiting,
    lost: @lost,
    still_at_risk: 0,
  }
}

// These return the owners of the pages that were lost, each once and in order.
pub fn Rescue.harmed(self) -> List<Task> {
  claim are_owners_of(result, @lost)

  owners_of(@lost)
}

pub fn Outcome.harmed(self) -> List<Task> {
  claim are_owners_of(result, @lost)

  owners_of(@lost)
}

Rescue is Shown {
  fn text(self) -> Text { "rescue: {@still_at_risk} still at risk{lines(self, [])}" }
}

// The first line gives the error and its diagnosis. Each of the others says one thing that was
// done.
Outcome is Shown {
  fn text(self) -> Text {
    finding = match @diagnosis {
      :isolated => "no pattern yet"
      :cell => "the cell is bad"
      :line(line) => "{line} is failing"
      :known_line => "its frame is on a line that's known to be failing"
    }

    "{@severity.name} error at {@cell}: {finding}{lines(@actions(), @at_risk)}"
  }
}

fn lines(done: Actions, at_risk: [Page]) -> Text {
  var out = ""
  for move in done.moved { out.add("\n  moved {move}") }
  for move in done.reloaded { out.add("\n  reloaded {move}") }
  for page in done.waiting { out.add("\n  page {page} is waiting to be reloaded") }
  for page in at_risk { out.add("\n  page {page} is still at risk") }
  for loss in done.lost { out.add("\n  lost page {loss.page}") }
  if not done.retired.is_empty() {
    out.add("\n  retired frames: {listed(done.retired.sorted())}")
  }

  if not done.lost.is_empty() { out.add("\n  harmed tasks: {listed(owners_of(done.lost))}") }
  out
}

Move is Shown {
  fn text(self) -> Text { "page {@page} from frame {@from} to frame {@to}" }
}

fn owners_of(lost: [Loss]) -> List<Task> {
  var tasks = lost.flat_map(loss => copy loss.owners)
  tasks.sort()
  tasks.dedup()
  tasks
}

fn listed<T: Shown>(items: [T]) -> Text { items.map(item => "{item}").join(", ") }

spec fn are_owners_of(tasks: [Task], lost: [Loss]) -> Bool {
  every task: Task {
    tasks.has(task) == any loss in lost { loss.owners.has(task) }
  }
}
