// The set of tasks that share a page.

pub type Task = distinct u32

// An owner is cut off when another restarts their lost page, and is current otherwise.
data Owner { task: Task, is_current: Bool }

// Most pages have one owner. It's stored inline, so such a page needs no allocation, and checking
// its owner follows no pointer. `first` is never one that's cut off.
pub type Owners { first: Task? = none, others: List<Owner> = [] }

pub fn Owners.new() -> Owners { Owners {} }

pub fn Owners.has(self, task: Task) -> Bool {
  @first == task or @others.any(other => other.task == task)
}

pub fn Owners.is_current(self, task: Task) -> Bool {
  @first == task or @others.any(other => other.task == task and other.is_current)
}

pub fn Owners.is_cut_off(self, task: Task) -> Bool { @has(task) and not @is_current(task) }

pub fn Owners.is_empty(self) -> Bool {
  claim result == every task: Task { not @has(task) }

  prove @others.is_empty() or @has(@others[0].task)
  @first is none and @others.is_empty()
}

pub fn Owners.has_any_current(self) -> Bool {
  claim result == any task: Task { @is_current(task) }

  prove every other in @others { not other.is_current or @is_current(other.task) }
  @first is not none or @others.any(other => other.is_current)
}

pub fn Owners.list(self) -> List<Task> {
  claim every task: Task { result.has(task) == @has(task) }

  var tasks = @others.map(other => other.task)
  if @first is some(task) { tasks.push(task) }
  tasks
}

pub fn Owners.add(edit self, task: Task) {
  claim every each: Task { @has(each) == (each == task or (old self).has(each)) }
  claim every each: Task { @is_cut_off(each) == (old self).is_cut_off(each) }

  if @has(task) { return }
  if @first is none { @first = task } else { @others.push(Owner { task, is_current: true }) }
}

pub fn Owners.remove(edit self, task: Task) {
  claim every each: Task { @has(each) == (each != task and (old self).has(each)) }
  claim every each: Task {
    @is_current(each) == (each != task and (old self).is_current(each))
  }

  @others.retain(other => other.task != task)
  if @first != task { return }
  @first = if @others.last() is some(last) and last.is_current { @others.pop()?.task } else { none }
}

pub fn Owners.cut_off_all_but(edit self, task: Task) {
  proved require @has(task)

  claim every each: Task { @has(each) == (old self).has(each) }
  claim every each: Task { @is_current(each) == (each == task) }

  @remove(task)
  @others = @list().map(other => Owner { task: other, is_current: false })
  @first = task
}
