// Keeps track of which frames are free, in use or retired. Every operation on one frame takes
// constant time.

import bitset { BitSet }
import ./geometry { Frame }
import ./memory { Page }

// What the error reports have shown about a frame. It never improves. A frame that isn't sound is
// faulty, whether it's been retired or is still in service.
pub type Health = sound | bad_cell | on_condemned_line

// A free frame knows its position in its list, so that it can be retired without a search.
type Use = free(u32) | held(Page) | retired

data Entry { use: Use, health: Health }

pub type Frames {
  entries: List<Entry>,
  // The free frames are in these two. The faulty ones are those that the budget couldn't cover.
  sound_spares: List<Frame>,
  faulty_spares: List<Frame> = [],
  pub readonly budget: Size,
  pub readonly retired_count: Size = 0,
  // The faulty frames that aren't retired, and those of them that hold a page.
  pub readonly faulty_in_service: BitSet = BitSet(),
  pub readonly at_risk: BitSet = BitSet(),
  pub readonly at_risk_count: Size = 0,
}
  claim @budget <= @entries.size <= 1 << 32
  claim @retired_count == @entries.count(entry => entry.use is :retired)

  claim @sound_spares.size + @faulty_spares.size == @entries.count(entry => entry.use is :free(_))

  // The two lists have just the free frames, each where its entry says.
  claim every i, frame in @sound_spares {
    Int(frame) < @entries.size and is_listed(@entries[Int(frame)], i, true)
  }
  claim every i, frame in @faulty_spares {
    Int(frame) < @entries.size and is_listed(@entries[Int(frame)], i, false)
  }
  claim every n, entry in @entries {
    if entry.use is :free(i) {
      if entry.health is :sound {
        i < @sound_spares.size and Int(@sound_spares[i]) == n
      } else {
        i < @faulty_spares.size and Int(@faulty_spares[i]) == n
      }
    }
  }

  claim every n: Int {
    @faulty_in_service.has(n) == (0 <= n < @entries.size and @entries[n].is_faulty_in_service())
  }
  claim every n: Int {
    @at_risk.has(n) == (0 <= n < @entries.size and @entries[n].is_at_risk())
  }
  claim @at_risk_count == @entries.count(entry => entry.is_at_risk())

spec fn Entry.is_faulty_in_service(self) -> Bool { @use is not :retired and @health is not :sound }
spec fn Entry.is_at_risk(self) -> Bool { @use is :held(_) and @health is not :sound }

spec fn is_listed(entry: Entry, position: Int, is_sound: Bool) -> Bool {
  entry.use is :free(i) and i == position and (entry.health is :sound) == is_sound
}

pub spec fn Frames.count(self) -> Int { @entries.size }
pub spec fn Frames.free_count(self) -> Int { @entries.count(entry => entry.use is :free(_)) }

// Whether every frame but one has the same holder as before, and is retired if and only if it was.
pub spec fn Frames.differs_only_at(self, before: Frames, changed: Frame?) -> Bool {
  @count() == before.count() and @budget == before.budget and every frame: Frame {
    if Int(frame) < @count() and changed != frame {
      @holder(frame) == before.holder(frame) and @is_retired(frame) == before.is_retired(frame)
    }
  }
}

// Every frame is as it was, and the free ones will be handed out in the same order.
pub spec fn Frames.is_same_as(self, before: Frames) -> Bool {
  @entries == before.entries
    and @sound_spares == before.sound_spares
    and @faulty_spares == before.faulty_spares
}

pub spec fn Frames.has_same_health(self, before: Frames) -> Bool {
  @count() == before.count() and every frame: Frame {
    if Int(frame) < @count() { @health(frame) == before.health(frame) }
  }
}

pub spec fn Frames.is_sound(self, frame: Frame) -> Bool {
  Int(frame) < @count() and @health(frame) is :sound
}

pub spec fn Frames.is_on_condemned_line(self, frame: Frame) -> Bool {
  Int(frame) < @count() and @health(frame) is :on_condemned_line
}

pub spec fn Frames.has_sound_spare(self) -> Bool { @sound_spare() is not none }

pub spec fn Frames.is_free(self, frame: Frame) -> Bool {
  Int(frame) < @count() and @holder(frame) is none and not @is_retired(frame)
}

pub fn Frames.new(count: Size, budget: Size) -> Frames {
  require budget <= count <= 1 << 32

  claim result.count() == count and result.budget == budget and result.retired_count == 0
  claim every frame: Frame {
    if Int(frame) < count { result.is_free(frame) and result.is_sound(frame) }
  }

  // The list is backward, so that the lowest frames are handed out first.
  Frames {
    entries: List.filled_by(count, i => Entry { use: :free(u32(count - 1 - i)), health: :sound }),
    sound_spares: List.filled_by(count, i => Frame(u32(count - 1 - i))),
    budget,
  }
}

pub fn Frames.health(self, frame: Frame) -> Health {
  require Int(frame) < @entries.size

  @entries[Int(frame)].health
}

pub fn Frames.is_retired(self, frame: Frame) -> Bool {
  require Int(frame) < @entries.size

  @entries[Int(frame)].use is :retired
}

pub fn Frames.holder(self, frame: Frame) -> Page? {
  require Int(frame) < @entries.size

  if @entries[Int(frame)].use is :held(page) { page } else { none }
}

pub fn Frames.budget_left(self) -> Size { max(@budget - @retired_count, 0) }

pub fn Frames.raise_budget(edit self, extra: Size) {
  require extra <= @entries.size - @budget

  @budget += extra
}

// How many frames can be handed out. One is held back for each that the budget may yet retire, so
// that a page has somewhere to go even when the memory is full.
pub fn Frames.available(self) -> Int {
  claim result == @free_count() - @budget_left()
  claim if result + @budget_left() <= 0 {
    every frame: Frame { not @is_free(frame) }
  }

  @sound_spares.size + @faulty_spares.size - @budget_left()
}

// Gives a page a frame, which is a faulty one only if no other is free.
pub fn Frames.allocate(edit self, page: Page) -> Frame? {
  claim (result is none) == ((old self).available() <= 0)
  claim if result is some(frame) { (old self).is_free(frame) and @holder(frame) == page }
  claim if result is some(frame) { @is_sound(frame) == (old self).has_sound_spare() }
  claim @differs_only_at(old self, result) and @retired_count == old @retired_count
  claim @has_same_health(old self)
  claim @free_count() == old @free_count() - Int(result is not none)

  if @available() <= 0 { return none }
  is_faulty = @sound_spares.is_empty()
  frame = @sound_spares.pop() else @faulty_spares.pop() else never
  @entries[Int(frame)].use = :held(page)
  if is_faulty {
    @at_risk.add(Int(frame))
    @at_risk_count += 1
  }

  frame
}

pub fn Frames.has_faulty_spare(self) -> Bool {
  claim result == any frame: Frame { @is_free(frame) and not @is_sound(frame) }

  not @faulty_spares.is_empty()
}

// Returns the frame that `take_sound_spare` would take.
pub fn Frames.sound_spare(self) -> Frame? {
  claim if result is some(frame) {
    @is_free(frame) and @is_sound(frame)
  } else {
    every frame: Frame { not (@is_free(frame) and @is_sound(frame)) }
  }

  @sound_spares.last()
}

// Gives a page a sound frame, even one that's held back. The caller then retires or releases the
// page's old one.
pub fn Frames.take_sound_spare(edit self, page: Page) {
  require not @sound_spares.is_empty()

  claim (old self).sound_spare() is some(frame)
    and (old self).is_free(frame)
    and @holder(frame) == page
  claim @differs_only_at(old self, (old self).sound_spare())
    and @retired_count == old @retired_count
  claim @has_same_health(old self)
  claim @free_count() == old @free_count() - 1

  frame = @sound_spares.pop() else never
  @entries[Int(frame)].use = :held(page)
}

pub fn Frames.release(edit self, frame: Frame) {
  require Int(frame) < @entries.size and @holder(frame) is not none

  claim @is_free(frame) and @has_same_health(old self)
  claim @differs_only_at(old self, frame) and @retired_count == old @retired_count
  claim @free_count() == old @free_count() + 1

  if @at_risk.remove(Int(frame)) { @at_risk_count -= 1 }
  edit entry = @entries[Int(frame)]
  edit list = if entry.health is :sound { @sound_spares } else { @faulty_spares }
  entry.use = :free(u32(list.size))
  list.push(frame)
}

// Records that a frame has a fault, unless it's known to have a worse one.
pub fn Frames.mark(edit self, frame: Frame, health: Health) {
  require Int(frame) < @entries.size

  claim @differs_only_at(old self, none) and @retired_count == old @retired_count
  claim every each: Frame {
    if Int(each) < @count() {
      was = (old self).health(each)
      @health(each) == if each == frame and Int(health) > Int(was) { health } else { was }
    }
  }

  Entry { use, health: was } = @entries[Int(frame)]
  if Int(health) <= Int(was) { return }

  @entries[Int(frame)].health = health
  if use is not :retired { @faulty_in_service.add(Int(frame)) }
  if use is :held(_) and @at_risk.add(Int(frame)) { @at_risk_count += 1 }
  if was is :sound and use is :free(position) {
    unlist(edit @sound_spares, edit @entries, position)
    @entries[Int(frame)].use = :free(u32(@faulty_spares.size))
    @faulty_spares.push(frame)
  }
}

// Takes a frame out of service for good. This doesn't ask whether the budget covers it.
pub fn Frames.retire(edit self, frame: Frame) {
  require Int(frame) < @entries.size and not @is_retired(frame)

  claim @is_retired(frame) and @has_same_health(old self)
  claim @differs_only_at(old self, frame) and @retired_count == old @retired_count + 1
  claim @free_count() == old @free_count() - Int((old self).is_free(frame))
  claim if not (old self).is_free(frame) { @sound_spare() == old @sound_spare() }

  Entry { use, health } = @entries[Int(frame)]
  if use is :free(position) {
    edit list = if health is :sound { @sound_spares } else { @faulty_spares }
    unlist(edit list, edit @entries, position)
  }

  if @at_risk.remove(Int(frame)) { @at_risk_count -= 1 }
  @faulty_in_service.remove(Int(frame))
  @entries[Int(frame)].use = :retired
  @retired_count += 1
}

// Removes a frame from a free list, and moves the last one into the gap.
fn unlist(edit list: List<Frame>, edit entries: [Entry], position: u32) {
  proved require position < list.size and every frame in list { Int(frame) < entries.size }

  _ = list.swap_remove(position)
  if position < list.size { entries[Int(list[position])].use = :free(position) }
}
