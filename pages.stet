// The page table, which says where each page is and who owns it. A page's place only changes
// through `change_place`, which keeps the side tables in step with it.

import bitset { BitSet }
import ./geometry { Frame }
import ./memory { Page }
import ./owners { Owners }

// Where a page's contents can be had from, other than its frame.
pub type Source = zeros | stored

// The Source is the page's clean copy. A page that's in a frame has one until it's touched for
// writing, and one that's waiting has nothing else.
pub type Place = unmapped | in_frame(Frame, Source?) | waiting(Source) | lost

pub data Entry { place: Place = :unmapped, owners: Owners = Owners() }

pub type PageTable {
  pub readonly entries: List<Entry>,
  pub readonly waiting_count: Size = 0,
  // The faulty frames whose pages have no clean copy, so that a rescue needn't search for them.
  pub readonly urgent: BitSet = BitSet(),
  // The pages whose copy in the store is their own, and not that of an earlier page with the same
  // number. A field in Entry would make the table a fifth larger.
  pub readonly stored: BitSet = BitSet(),
}
  claim @waiting_count == @entries.count(entry => entry.place is :waiting(_))

pub fn PageTable.new(count: Size) -> PageTable {
  PageTable { entries: List.filled(count, Entry {}) }
}

pub fn PageTable.count(self) -> Size { @entries.size }

pub inline fn PageTable.place(self, page: Page) -> Place {
  proved require Int(page) < @entries.size

  @entries[Int(page)].place
}

pub inline fn PageTable.owners(self, page: Page) -> edit Owners {
  require Int(page) < @entries.size

  @entries[Int(page)].owners
}

// The caller says where the page was, so that the tests that can't apply are compiled away. This
// doesn't know which frames are faulty, so if it takes away the clean copy of a page that's at
// risk, call `note_at_risk` next.
pub inline fn PageTable.change_place(edit self, page: Page, from: Place, to: Place) {
  proved require Int(page) < @entries.size and @entries[Int(page)].place == from

  @entries[Int(page)].place = to
  if from is :in_frame(frame, none) { @urgent.remove(Int(frame)) }
  if from is :waiting(_) { @waiting_count -= 1 }
  if to is :waiting(_) { @waiting_count += 1 }

  // A page has its own copy in the store from when that's first its clean copy until it's unmapped.
  if to is :in_frame(_, some(:stored)) and from is not :in_frame(_, some(:stored)) {
    @stored.add(Int(page))
  }

  if to is :unmapped { @stored.remove(Int(page)) }
}

// Notes that a page is in a faulty frame, which makes that frame urgent if it has the only copy.
pub inline fn PageTable.note_at_risk(edit self, page: Page) {
  proved require Int(page) < @entries.size

  if @entries[Int(page)].place is :in_frame(frame, none) { @urgent.add(Int(frame)) }
}
