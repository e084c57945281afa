// The set of tasks that share a page.

pub type Task = distinct u32

// Most pages have one owner. It's stored inline, so such a page needs no allocation, and checking
// its owner follows no pointer.
pub type Owners { first: Task? = none, others: List<Task> = [] }

pub fn Owners.new() -> Owners { Owners {} }
pub fn Owners.has(self, task: Task) -> Bool { @first == task or @others.has(task) }

pub fn Owners.is_empty(self) -> Bool {
  claim result == every task: Task { not @has(task) }

  @first is none and @others.is_empty()
}

pub fn Owners.list(self) -> List<Task> {
  claim every task: Task { result.has(task) == @has(task) }

  var tasks = copy @others
  if @first is some(task) { tasks.push(task) }
  tasks
}

pub fn Owners.add(edit self, task: Task) {
  claim every each: Task { @has(each) == (each == task or (old self).has(each)) }

  if @has(task) { return }
  if @first is none { @first = task } else { @others.push(task) }
}

pub fn Owners.remove(edit self, task: Task) {
  claim every each: Task { @has(each) == (each != task and (old self).has(each)) }

  @others.retain(other => other != task)
  if @first == task { @first = @others.pop() }
}
