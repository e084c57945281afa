// Keeps track of which frames are free, in use or retired. Every operation takes constant time.

import ./geometry { Frame }
import ./memory { Page }

// What the error reports have shown about a frame. It never improves.
pub type Health = sound | bad_cell | bad_line

// A free frame knows its position in its list, so that it can be retired without a search.
type Use = free(u32) | held(Page) | retired

data Entry { use: Use, health: Health }

pub type Frames {
  entries: List<Entry>,
  // The free frames are in these two. The suspect ones are those that the budget couldn't cover.
  sound: List<Frame>,
  suspect: List<Frame> = [],
  budget: Size,
  pub readonly retired_count: Size = 0,
}

pub fn Frames.new(count: Size, budget: Size) -> Frames {
  require budget <= count <= 1 << 32

  // The list is backward, so that the lowest frames are handed out first.
  Frames {
    entries: List.filled_by(count, i => Entry { use: :free(u32(count - 1 - i)), health: :sound }),
    sound: List.filled_by(count, i => Frame(u32(count - 1 - i))),
    budget,
  }
}

pub fn Frames.health(self, frame: Frame) -> Health { @entries[Int(frame)].health }
pub fn Frames.is_retired(self, frame: Frame) -> Bool { @entries[Int(frame)].use is :retired }

pub fn Frames.holder(self, frame: Frame) -> Page? {
  if @entries[Int(frame)].use is :held(page) { page } else { none }
}

pub fn Frames.budget_left(self) -> Size { max(@budget - @retired_count, 0) }

// How many frames can be handed out. One is held back for each that the budget may yet retire, so
// that a page has somewhere to go even when the memory is full.
pub fn Frames.available(self) -> Int { @sound.size + @suspect.size - @budget_left() }

// Gives a page a frame, which is a suspect one only if no other is free.
pub fn Frames.allocate(edit self, page: Page) -> Frame? {
  if @available() <= 0 { return none }
  frame = @sound.pop() else @suspect.pop() else panic("a frame is available")
  @entries[Int(frame)].use = :held(page)
  frame
}

// Returns the frame that `take_sound_spare` would take.
pub fn Frames.sound_spare(self) -> Frame? { @sound.last() }

// Gives a page a sound frame, even one that's held back. The caller then retires the page's old
// one.
pub fn Frames.take_sound_spare(edit self, page: Page) {
  frame = @sound.pop() else panic("there's a sound spare")
  @entries[Int(frame)].use = :held(page)
}

pub fn Frames.release(edit self, frame: Frame) {
  require @holder(frame) is not none

  edit entry = @entries[Int(frame)]
  edit list = if entry.health is :sound { @sound } else { @suspect }
  entry.use = :free(u32(list.size))
  list.push(frame)
}

// Records that a frame has a fault, unless it's known to have a worse one.
pub fn Frames.mark(edit self, frame: Frame, health: Health) {
  Entry { use, health: was } = @entries[Int(frame)]
  if Int(health) <= Int(was) { return }

  @entries[Int(frame)].health = health
  if was is :sound and use is :free(position) {
    unlist(edit @sound, edit @entries, position)
    @entries[Int(frame)].use = :free(u32(@suspect.size))
    @suspect.push(frame)
  }
}

// Takes a frame out of service for good. This doesn't ask whether the budget covers it.
pub fn Frames.retire(edit self, frame: Frame) {
  require not @is_retired(frame)

  Entry { use, health } = @entries[Int(frame)]
  if use is :free(position) {
    edit list = if health is :sound { @sound } else { @suspect }
    unlist(edit list, edit @entries, position)
  }

  @entries[Int(frame)].use = :retired
  @retired_count += 1
}

// Removes a frame from a free list, and moves the last one into the gap.
fn unlist(edit list: List<Frame>, edit entries: [Entry], position: u32) {
  _ = list.swap_remove(position)
  if position < list.size { entries[Int(list[position])].use = :free(position) }
}
