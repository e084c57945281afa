// The layer's only way to the Memory port. For the proofs, it notes what each call leaves in the
// frames and the store. Those notes are never compiled, so this is the same as calling the port.
//
// It's what the proofs assume of a memory, so read it against the comments in memory.stet.

import ./geometry { Frame }
import ./memory { Memory, Page }

// A name for a page's worth of data. Each write makes new data, and so may a call that fails.
pub spec type Data = zeros | first_in_frame(Frame) | first_in_store(Page) | new(Int)

spec data Notes {
  frames: SpecMap<Frame, Data> = SpecMap(),
  store: SpecMap<Page, Data> = SpecMap(),
  names_used: Int = 0,
}

pub type Contents { notes: ProofOnly<Notes> = proof_only(Notes {}) }

pub fn Contents.new() -> Contents { Contents {} }

pub spec fn Contents.in_frame(self, frame: Frame) -> Data {
  @notes.frames.get(frame) else :first_in_frame(frame)
}

pub spec fn Contents.in_store(self, page: Page) -> Data {
  @notes.store.get(page) else :first_in_store(page)
}

pub fn Contents.clear(edit self, frame: Frame) {
  Memory.clear(frame)
  @notes = proof_only(@with_frame(frame, :zeros))
}

pub fn Contents.transfer(edit self, from: Frame, to: Frame) -> Bool {
  worked = Memory.transfer(from, to)
  @notes = proof_only(@with_frame(to, if worked { @in_frame(from) } else { @new_data() }))
  worked
}

pub fn Contents.load(edit self, page: Page, to: Frame) -> Bool {
  worked = Memory.load(page, to)
  @notes = proof_only(@with_frame(to, if worked { @in_store(page) } else { @new_data() }))
  worked
}

pub fn Contents.save(edit self, page: Page, from: Frame) -> Bool {
  worked = Memory.save(page, from)
  @notes = proof_only(@with_stored(page, if worked { @in_frame(from) } else { @new_data() }))
  worked
}

// Notes that a task is about to write to a frame.
pub fn Contents.note_write(edit self, frame: Frame) {
  @notes = proof_only(@with_frame(frame, @new_data()))
}

spec fn Contents.new_data(self) -> Data { :new(@notes.names_used) }

spec fn Contents.with_frame(self, frame: Frame, held: Data) -> Notes {
  Notes {
    ..@notes,
    frames: @notes.frames.with_entry(frame, held),
    names_used: @notes.names_used + 1,
  }
}

spec fn Contents.with_stored(self, page: Page, held: Data) -> Notes {
  Notes { ..@notes, store: @notes.store.with_entry(page, held), names_used: @notes.names_used + 1 }
}
