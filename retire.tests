import ./geometry { Shape }
import ./machine { Machine }

// There are 32 frames. Row r of either bank is in frames 4r to 4r + 3, and column c is in every
// fourth frame from c / 4.
const shape = Shape { banks: 2, rows: 8, columns: 16, burst: 4, page_bytes: 64 }

fn small(budget: Int) -> Machine { Machine(Geometry(shape), budget) }

test "a setting that's out of range is refused" {
  expect Layer(Geometry(shape), each(-1, 33)) fails :budget
  expect Layer(Geometry(shape), 0, page_count: each(-1, (1 << 32) + 1)) fails :page_count
}

test "only a page's owners can use it" {
  var machine = small(budget: 0)
  machine.map(1, 5)
  machine.write(1, 5, 8, 42)
  page: Page = each(5, 6, 99)
  expect machine.read(2, page) fails :not_owner
  expect machine.save(2, page) fails :not_owner
  expect machine.layer.share(2, page, 2) fails :not_owner
  expect machine.layer.unmap(2, page) fails :not_owner
  expect machine.map(2, 5) fails :page_in_use
  expect machine.map(2, 32) fails :no_such_page

  machine.layer.share(1, 5, 2)
  expect machine.read(2, 5, 8) == 42
}

test "a frame is freed by its last owner, and cleared for the next" {
  var machine = small(budget: 31)
  machine.map(1, 0)
  machine.write(1, 0, 0, 42)
  for other in [Task(2), 2, 3] { machine.layer.share(1, 0, other) }
  machine.layer.unmap(1, 0)
  machine.layer.end_task(2)
  expect machine.map(4, 1) fails :out_of_memory
  expect machine.read(3, 0) == 42 and not machine.layer.owns(1, 0) and not machine.layer.owns(2, 0)

  machine.layer.unmap(3, 0)
  machine.map(4, 1)
  expect machine.layer.frame_of(1) == Frame(0) and machine.layer.frame_of(0) is none
  expect machine.read(4, 1) == 0
}

test "a saved page can be mapped again from the store" {
  var machine = small(budget: 0)
  expect machine.map(1, 0, :stored) fails :load_failed
  expect machine.layer.available_frames() == 32 and not machine.layer.owns(1, 0)

  machine.map(1, 0)
  machine.write(1, 0, 0, 42)
  machine.save(1, 0)
  machine.layer.unmap(1, 0)
  machine.map(2, 0, :stored)
  expect machine.read(2, 0) == 42
}
