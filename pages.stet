// The page table, which says where each page is and who owns it. A page's place only changes
// through `set_place`, which keeps the side tables in step with it.

import bitset { BitSet }
import ./geometry { Frame }
import ./memory { Page }
import ./owners { Owners }

// Where a page's contents can be had from, other than its frame.
pub type Source = zeros | stored

// The Source is the page's clean copy. A page that's in a frame has one until it's touched for
// writing, and one that's waiting has nothing else.
pub type Place = unmapped | in_frame(Frame, Source?) | waiting(Source) | lost

pub data Entry { place: Place = :unmapped, owners: Owners = Owners() }

pub type PageTable {
  pub readonly entries: List<Entry>,
  pub readonly waiting_count: Size = 0,
  // The faulty frames whose pages have no clean copy, so that a rescue needn't search for them.
  pub readonly urgent: BitSet = BitSet(),
  // The pages whose copy in the store is their own, and not that of an earlier page with the same
  // number. A field in Entry would make the table a fifth larger.
  pub readonly stored: BitSet = BitSet(),
}
  claim @waiting_count == @entries.count(entry => entry.place is :waiting(_))

pub fn PageTable.new(count: Size) -> PageTable {
  PageTable { entries: List.filled(count, Entry {}) }
}

pub fn PageTable.count(self) -> Size { @entries.size }

pub inline fn PageTable.place(self, page: Page) -> Place {
  proved require Int(page) < @entries.size

  @entries[Int(page)].place
}

pub inline fn PageTable.owners(self, page: Page) -> edit Owners {
  require Int(page) < @entries.size

  @entries[Int(page)].owners
}

// `at_risk` is the faulty frames that hold pages, so give the page its new frame first.
pub inline fn PageTable.set_place(edit self, page: Page, place: Place, at_risk: BitSet) {
  proved require Int(page) < @entries.size

  match @entries[Int(page)].place {
    :in_frame(frame, none) => @urgent.remove(Int(frame))
    :waiting(_) => @waiting_count -= 1
    :in_frame(_, some(_)) | :unmapped | :lost => {}
  }

  // A page has its own copy in the store from when that's first its clean copy until it's unmapped.
  match place {
    :in_frame(frame, none) => if at_risk.has(Int(frame)) { @urgent.add(Int(frame)) }
    :in_frame(_, some(:stored)) => @stored.add(Int(page))
    :waiting(_) => @waiting_count += 1
    :unmapped => @stored.remove(Int(page))
    :in_frame(_, some(:zeros)) | :lost => {}
  }

  @entries[Int(page)].place = place
}

// Notes that a page's frame has turned out to be faulty, which is the one change that the side
// tables can't see in `set_place`.
pub inline fn PageTable.note_faulty_frame(edit self, page: Page) {
  proved require Int(page) < @entries.size

  if @entries[Int(page)].place is :in_frame(frame, none) { @urgent.add(Int(frame)) }
}
