type Few = u32 where it < 4
type Change = add | remove | cut_off_others

test "owners match a plain table of who is current" (steps: List<(Change, Few)>) {
  var owners = Owners(), is_current = Map<Task, Bool>()
  for (change, n) in steps {
    task = Task(n)
    match change {
      :add => {
        owners.add(task)
        if not is_current.has(task) { is_current[task] = true }
      }
      :remove => {
        owners.remove(task)
        _ = is_current.swap_remove(task)
      }
      :cut_off_others => if owners.has(task) {
        owners.cut_off_all_but(task)
        for owner in is_current.keys() { is_current[owner] = owner == task }
      }
    }

    expect owners.list().sorted() == is_current.keys().sorted()
    expect owners.has_any_current() == is_current.values().has(true)
    for each in [Task(0), 1, 2, 3] {
      expect owners.is_current(each) == (is_current.get(each) == true)
      expect owners.is_cut_off(each) == (is_current.get(each) == false)
    }
  }
}
