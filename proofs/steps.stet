// What the steps of handling a report guarantee to each other.

part of retire

// What each step guarantees, of the layer and the actions that it adds to.
spec fn Layer.follows(self, before: Layer, done: Actions, earlier: Actions) -> Bool {
  @keeps(before)
    and identical(@history, before.history)
    and identical(@latest, before.latest)
    and @frames.has_same_health(before.frames)
    and @accounts_for(before, done, earlier)
    and done.moved.starts_with(earlier.moved)
    and done.reloaded.starts_with(earlier.reloaded)
    and if before.lists_owners(earlier.lost) { @lists_owners(done.lost) }
}

// Pages only leave frames that aren't sound, and only for ones that are. So no page moves twice.
spec fn Layer.moves_to_sound_frames(self, before: Layer) -> Bool {
  @new_frames_are_sound(before)
    and (every page: Page {
      if before.frame_of(page) is some(frame) and before.frames.is_sound(frame) {
        @is_unchanged(before, page)
      }
    })
    and if not before.frames.has_sound_spare() {
      @changes_only(before, none) and not @frames.has_sound_spare()
    }
}

// The frames that are still to be vacated have the same pages in them.
spec fn Layer.keeps_stakes(self, before: Layer) -> Bool {
  every frame: Frame {
    if Int(frame) < @frames.count() and not @is_retired(frame) and not @frames.is_sound(frame) {
      @frames.holder(frame) == before.frames.holder(frame) and @stake(frame) == before.stake(frame)
    }
  }
}

spec fn unreadable_frame(severity: Severity, reported: Frame) -> Frame? {
  if severity is :uncorrectable { reported } else { none }
}

spec fn Layer.are_suspect(self, frames: [Frame]) -> Bool {
  every frame in frames { Int(frame) < @frames.count() and not @frames.is_sound(frame) }
}

spec fn Layer.has_written_off(self, before: Layer, frame: Frame) -> Bool {
  @is_retired(frame) and every page: Page {
    if before.frame_of(page) == frame { @is_lost(page) == (before.clean_copy(page) is none) }
  }
}

spec fn Layer.copies_what_it_can(
  self,
  before: Layer,
  done: Actions,
  earlier: Actions,
  unreadable: Frame?,
) -> Bool {
  were_copied(done.moved, earlier.moved) and every page: Page {
    if before.frame_of(page) is some(from) and @is_retired(from) {
      is_moved(done.moved, page) or unreadable == from or Memory.transfer(from) returned false
    }
  }
}

spec fn Layer.retires_in_order(
  self,
  before: Layer,
  endangered: [Frame],
  reported: Frame,
  unreadable: Frame?,
) -> Bool {
  if @frames.has_sound_spare() {
    every kept in endangered {
      every gone in endangered {
        if not @is_retired(kept) and @is_retired(gone) and not before.is_retired(gone) {
          unreadable == gone or before.goes_first(gone, kept, reported)
        }
      }
    }
  }
}

spec fn disturbs_no_page_twice(a: Layer, b: Layer, c: Layer) -> Bool {
  every page: Page { b.is_unchanged(a, page) or c.is_unchanged(b, page) }
}

proof fn sound_moves_add_up(a: Layer, b: Layer, c: Layer) {
  require b.keeps(a),
    c.keeps(b),
    b.frames.has_same_health(a.frames),
    c.frames.has_same_health(b.frames)
  require b.moves_to_sound_frames(a), c.moves_to_sound_frames(b)

  claim disturbs_no_page_twice(a, b, c)
  claim c.moves_to_sound_frames(a)
}

proof fn steps_add_up(
  a: Layer,
  b: Layer,
  c: Layer,
  first: Actions,
  second: Actions,
  third: Actions,
) {
  require b.follows(a, second, first), c.follows(b, third, second), disturbs_no_page_twice(a, b, c)

  claim c.follows(a, third, first)

  unfold b.follows(a, second, first)
  unfold c.follows(b, third, second)
  prove c.keeps(a)
  prove c.frames.has_same_health(a.frames)
  prove c.lists_retired(a, third.retired, first.retired)
  prove c.lists_real_moves(a, third.moved, first.moved)
  prove c.lists_real_moves(a, third.reloaded, first.reloaded)
  prove c.lists_pages(a, third, first)
  prove c.lists_each_page_once(a, third, first)
  unfold c.follows(a, third, first)
}
