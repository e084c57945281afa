// What the steps of a report or a rescue guarantee to each other.

part of retire

spec fn Layer.follows(self, before: Layer, done: Actions, earlier: Actions) -> Bool {
  @keeps(before) and @adds_to(before, done, earlier)
}

// What each step guarantees, of the layer and the actions that it adds to.
spec fn Layer.adds_to(self, before: Layer, done: Actions, earlier: Actions) -> Bool {
  @keeps_pages(before)
    and identical(@history, before.history)
    and identical(@latest, before.latest)
    and @frames.has_same_health(before.frames)
    and @accounts_for(before, done, earlier)
    and done.moved.starts_with(earlier.moved)
    and done.reloaded.starts_with(earlier.reloaded)
    and if before.lists_owners(earlier.lost) { @lists_owners(done.lost) }
}

// Pages only leave frames that aren't sound, and only for ones that are. So no page moves twice.
spec fn Layer.moves_to_sound_frames(self, before: Layer) -> Bool {
  @new_frames_are_sound(before)
    and (every page: Page {
      if before.frame_of(page) is some(frame) and before.frames.is_sound(frame) {
        @is_unchanged(before, page)
      }
    })
    and if not before.frames.has_sound_spare() {
      @changes_only(before, none) and not @frames.has_sound_spare()
    }
}

// The frames that are still to be vacated have the same pages in them.
spec fn Layer.keeps_stakes(self, before: Layer) -> Bool {
  every frame: Frame {
    if Int(frame) < @frames.count() and not @is_retired(frame) and not @frames.is_sound(frame) {
      @frames.holder(frame) == before.frames.holder(frame) and @stake(frame) == before.stake(frame)
    }
  }
}

spec fn Layer.has_marked(self, before: Layer, marked: [Frame], health: Health) -> Bool {
  identical(@geometry, before.geometry)
    and identical(@history, before.history)
    and identical(@latest, before.latest)
    and identical(@pages, before.pages)
    and identical(@stored, before.stored)
    and @frames.differs_only_at(before.frames, none)
    and @frames.retired_count == before.frames.retired_count
    and @frames.available() == before.frames.available()
    and every frame: Frame {
      @frames.is_sound(frame) == (before.frames.is_sound(frame) and not marked.has(frame))
        and @frames.is_condemned(frame)
          == (before.frames.is_condemned(frame) or (health is :bad_line and marked.has(frame)))
    }
}

spec fn unreadable_frame(severity: Severity, reported: Frame) -> Frame? {
  if severity is :uncorrectable { reported } else { none }
}

spec fn Layer.are_suspect(self, frames: [Frame]) -> Bool {
  every frame in frames { Int(frame) < @frames.count() and not @frames.is_sound(frame) }
}

spec fn Layer.has_written_off(self, before: Layer, frame: Frame) -> Bool {
  @is_retired(frame) and every page: Page {
    if before.frame_of(page) == frame { @is_lost(page) == (before.clean_copy(page) is none) }
  }
}

spec fn Layer.copies_what_it_can(
  self,
  before: Layer,
  done: Actions,
  earlier: Actions,
  unreadable: Frame?,
) -> Bool {
  were_copied(done.moved, earlier.moved) and every page: Page {
    if before.frame_of(page) is some(from) and @is_retired(from) {
      is_moved(done.moved, page) or unreadable == from or Memory.transfer(from) returned false
    }
  }
}

spec fn Layer.retires_in_order(
  self,
  before: Layer,
  endangered: [Frame],
  reported: Frame,
  unreadable: Frame?,
) -> Bool {
  if @frames.has_sound_spare() {
    every kept in endangered {
      every gone in endangered {
        if not @is_retired(kept) and @is_retired(gone) and not before.is_retired(gone) {
          unreadable == gone or before.goes_first(gone, kept, reported)
        }
      }
    }
  }
}

spec fn Layer.vacates_only(self, before: Layer, frame: Frame) -> Bool {
  every other: Frame { other == frame or not @is_vacated(before, other) }
}

spec fn Layer.can_vacate(self, frame: Frame) -> Bool {
  @is_faulty(frame)
    and if @frames.is_free(frame) { @budget_left() > 0 } else { @frames.has_sound_spare() }
}

spec fn Layer.is_next_to_rescue(self, frame: Frame) -> Bool {
  @can_vacate(frame) and every other: Frame {
    if @is_faulty(other) and other != frame { @is_rescued_before(frame, other) }
  }
}

spec fn Layer.has_stepped(
  self,
  before: Layer,
  frame: Frame,
  done: Actions,
  earlier: Actions,
) -> Bool {
  @is_vacated(before, frame)
    and @frames.holder(frame) is none
    and (@is_retired(frame) or @budget_left() == 0)
    and pages_named(done) == pages_named(earlier) + Int(not before.frames.is_free(frame))
    and done.retired == if @is_retired(frame) { earlier.retired + [frame] } else { earlier.retired }
}

spec fn Layer.has_none_behind(self, search: Search) -> Bool {
  (every n: Int {
    if @urgent.has(n) { n >= search.urgent }
  })
    and (every n: Int {
      if @frames.at_risk.has(n) { n >= search.at_risk }
    })
    and every n: Int {
      if @frames.faulty.has(n) { n >= search.faulty }
    }
}

// One of the two groups of pages at risk, as far as the frames that have been seen.
spec fn Layer.is_group(self, risks: [PageAtRisk], is_clean: Bool, seen: [Size]) -> Bool {
  (every i in 1..risks.size { Int(risks[i - 1].frame) < Int(risks[i].frame) })
    and every risk in risks {
      @is_at_risk(risk.page)
        and @is_described_by(risk)
        and risk.has_clean_copy == is_clean
        and seen.size > 0
        and Int(risk.frame) <= seen[seen.size - 1]
    }
}

spec fn disturbs_no_page_twice(a: Layer, b: Layer, c: Layer) -> Bool {
  every page: Page { b.is_unchanged(a, page) or c.is_unchanged(b, page) }
}

proof fn sound_moves_add_up(a: Layer, b: Layer, c: Layer) {
  require b.keeps_pages(a),
    c.keeps_pages(b),
    b.frames.has_same_health(a.frames),
    c.frames.has_same_health(b.frames)
  require b.moves_to_sound_frames(a), c.moves_to_sound_frames(b)

  claim disturbs_no_page_twice(a, b, c)
  claim c.moves_to_sound_frames(a)
}

proof fn steps_add_up(
  a: Layer,
  b: Layer,
  c: Layer,
  first: Actions,
  second: Actions,
  third: Actions,
) {
  require b.follows(a, second, first), c.follows(b, third, second), disturbs_no_page_twice(a, b, c)

  claim c.follows(a, third, first)

  actions_add_up(a, b, c, first, second, third)
  prove c.keeps(a)
}

proof fn actions_add_up(
  a: Layer,
  b: Layer,
  c: Layer,
  first: Actions,
  second: Actions,
  third: Actions,
) {
  require b.adds_to(a, second, first), c.adds_to(b, third, second), disturbs_no_page_twice(a, b, c)

  claim c.adds_to(a, third, first)

  prove c.frames.has_same_health(a.frames)
  prove c.lists_real_moves(a, third.moved, first.moved)
  prove c.lists_real_moves(a, third.reloaded, first.reloaded)
  prove c.lists_pages(a, third, first)
  prove c.lists_each_page_once(a, third, first)
}

proof fn rescue_steps_add_up(a: Layer, b: Layer, c: Layer, frame: Frame) {
  require b.keeps_pages(a), c.keeps_pages(b)
  require b.frames.has_same_health(a.frames), c.frames.has_same_health(b.frames)
  require b.rescues_in_order(a), b.retires_what_it_can(a), b.is_next_to_rescue(frame)
  require c.is_vacated(b, frame), c.vacates_only(b, frame), c.retired_only(b, [frame])
  require c.frames.holder(frame) is none, c.is_retired(frame) or c.budget_left() == 0
  require c.retired_count() >= b.retired_count()

  claim c.rescues_in_order(a) and c.retires_what_it_can(a)

  prove not b.is_vacated(a, frame)
  prove every each: Frame {
    c.is_vacated(a, each) == (each == frame or b.is_vacated(a, each))
  }

  prove every each: Frame {
    if a.is_faulty(each) and not b.is_vacated(a, each) {
      b.is_faulty(each) and b.stake(each) == a.stake(each)
    }
  }

  prove every each: Frame {
    if a.is_faulty(each) and not c.is_vacated(a, each) { a.is_rescued_before(frame, each) }
  }
}

proof fn search_stays_valid(a: Layer, b: Layer, search: Search) {
  require b.keeps_pages(a), b.frames.has_same_health(a.frames), b.new_frames_are_sound(a)
  require a.has_none_behind(search)

  claim b.has_none_behind(search)

  prove every n: Int {
    if b.frames.faulty.has(n) { b.is_faulty(Frame(u32(n))) and a.frames.faulty.has(n) }
  }

  prove every n: Int {
    if b.frames.at_risk.has(n) {
      b.frames.holder(Frame(u32(n))) is some(page)
        and b.frame_of(page) == Frame(u32(n))
        and a.frame_of(page) == Frame(u32(n))
        and a.frames.holder(Frame(u32(n))) == page
    }
  }

  prove every n: Int {
    if b.frames.at_risk.has(n) { a.frames.at_risk.has(n) }
  }

  prove every n: Int {
    if b.urgent.has(n) { a.urgent.has(n) }
  }
}

proof fn pages_come_first(a: Layer, b: Layer) {
  require b.keeps_pages(a), b.frames.has_same_health(a.frames), b.new_frames_are_sound(a)
  require b.rescues_in_order(a), b.retires_what_it_can(a)

  claim b.keeps_budget_for_pages(a)

  prove every page: Page {
    if b.is_at_risk(page) and b.frame_of(page) is some(kept) {
      a.is_faulty(kept) and not b.is_vacated(a, kept) and a.stake(kept) is not :nothing
    }
  }
}
