// The terms that the layer's claims are written in. They're never compiled.

part of retire

spec fn Layer.place(self, page: Page) -> Place {
  if Int(page) < @pages.size { @pages[Int(page)].place } else { :unmapped }
}

pub spec fn Layer.is_mapped(self, page: Page) -> Bool { @place(page) is not :unmapped }
pub spec fn Layer.is_lost(self, page: Page) -> Bool { @place(page) is :lost }
pub spec fn Layer.is_waiting(self, page: Page) -> Bool { @place(page) is :waiting(_) }

spec fn Layer.is_cut_off(self, task: Task, page: Page) -> Bool {
  Int(page) < @pages.size and @pages[Int(page)].owners.is_cut_off(task)
}

pub spec fn Layer.is_lost_to(self, task: Task, page: Page) -> Bool {
  @owns(task, page) and (@is_lost(page) or @is_cut_off(task, page))
}

pub spec fn Layer.can_use(self, task: Task, page: Page) -> Bool {
  @owns(task, page) and not @is_lost_to(task, page)
}

pub spec fn Layer.clean_copy(self, page: Page) -> Source? {
  match @place(page) {
    :in_frame(_, source) => source
    :waiting(source) => source
    :unmapped | :lost => none
  }
}

pub spec fn Layer.has_stored_copy(self, page: Page) -> Bool { @stored.has(Int(page)) }

spec fn Layer.holds_only_copy(self, frame: Frame) -> Bool {
  Int(frame) < @frames.count() and @frames.holder(frame) is some(page) and @clean_copy(page) is none
}

spec fn Layer.data_from(self, source: Source, page: Page) -> Data {
  if source is :zeros { :zeros } else { @contents.in_store(page) }
}

// The page has the same frame, copies and owners.
spec fn Layer.is_unchanged(self, before: Layer, page: Page) -> Bool {
  @pages.size == before.pages.size
    and @has_stored_copy(page) == before.has_stored_copy(page)
    and if Int(page) < @pages.size { identical(@pages[Int(page)], before.pages[Int(page)]) }
}

spec fn Layer.changes_only(self, before: Layer, changed: Page?) -> Bool {
  every page: Page { changed == page or @is_unchanged(before, page) }
}

spec fn Layer.new_frames_are_sound(self, before: Layer) -> Bool {
  every page: Page {
    if @frame_of(page) is some(frame) and before.frame_of(page) != frame { @frames.is_sound(frame) }
  }
}

spec fn Layer.has_same_owners(self, before: Layer, page: Page) -> Bool {
  every task: Task { @owns(task, page) == before.owns(task, page) }
}

// The task no longer owns the page. Any other owners keep it as it was, unless they're all cut off,
// and then it's lost. If there are none, it's unmapped.
spec fn Layer.is_given_up(self, before: Layer, task: Task, page: Page) -> Bool {
  (every each: Task {
    @owns(each, page) == (each != task and before.owns(each, page))
      and @is_cut_off(each, page) == (each != task and before.is_cut_off(each, page))
  })
    and if any other: Task { @owns(other, page) and not @is_cut_off(other, page) } {
      @place(page) == before.place(page)
    } else if any other: Task { @owns(other, page) } {
      @is_lost(page)
    } else {
      not @is_mapped(page)
    }
}

// What handling an error leaves alone. A page is only disturbed if its frame is retired.
spec fn Layer.keeps(self, before: Layer) -> Bool {
  @keeps_pages(before) and every page: Page {
    if before.frame_of(page) is some(from) and @frame_of(page) != from { @is_retired(from) }
  }
}

// No page changes owners, or gains or loses a copy, and a page is only disturbed by leaving its
// frame. So none comes back once it's lost.
spec fn Layer.keeps_pages(self, before: Layer) -> Bool {
  identical(@geometry, before.geometry)
    and @frames.budget == before.frames.budget
    and @pages.size == before.pages.size
    and (every frame: Frame {
      if before.is_retired(frame) { @is_retired(frame) }
    })
    and every page: Page {
      if Int(page) < @pages.size {
        identical(@pages[Int(page)].owners, before.pages[Int(page)].owners)
          and @clean_copy(page) == before.clean_copy(page)
          and @has_stored_copy(page) == before.has_stored_copy(page)
          and (@is_unchanged(before, page)
            or (before.frame_of(page) is some(from) and @frame_of(page) != from))
      }
    }
}

spec fn Layer.was_refused_by_store(self, page: Page) -> Bool {
  @clean_copy(page) == :stored and Memory.load(page) returned false
}

spec fn Layer.waits_only_for_store(self, before: Layer) -> Bool {
  every page: Page {
    if @is_waiting(page) and not before.is_waiting(page) { @was_refused_by_store(page) }
  }
}

// Whether a frame holds the bad cell, or part of the failing line, that an outcome found.
spec fn Layer.is_endangered(self, frame: Frame, outcome: Outcome) -> Bool {
  match outcome.diagnosis {
    :isolated | :known_line => false
    :cell => @geometry.holds(frame, outcome.cell)
    :line(line) => @geometry.crosses(line, frame)
  }
}

spec fn Layer.is_reported_unreadable(self, frame: Frame, outcome: Outcome) -> Bool {
  outcome.severity is :uncorrectable and @geometry.holds(frame, outcome.cell)
}

spec fn Layer.goes_first(self, frame: Frame, other: Frame, reported: Frame) -> Bool {
  @urgency(frame, reported) >= @urgency(other, reported)
}

// This doesn't use `Turn`, so that a slip in its order can't change the claims too.
spec fn Layer.urgency(self, frame: Frame, reported: Frame) -> Int {
  if @stake(frame) is :nothing { return Int(frame == reported) }
  if frame == reported { 4 } else if @stake(frame) is :only_copy { 3 } else { 2 }
}

spec fn is_moved(moved: [Move], page: Page) -> Bool {
  any move in moved { move.page == page }
}

spec fn were_copied(moves: [Move], earlier: [Move]) -> Bool {
  every move in moves {
    earlier.has(move) or Memory.transfer(move.from, move.to) returned true
  }
}

spec fn Layer.is_dealt_with(self, frame: Frame) -> Bool {
  @is_retired(frame)
    or @budget_left() == 0
    or not (@frames.is_free(frame) or @frames.has_sound_spare())
}

spec fn Layer.is_within_budget(self, before: Layer) -> Bool {
  @retired_count() <= max(before.retired_count(), @frames.budget)
}

spec fn Layer.retired_only(self, before: Layer, allowed: [Frame]) -> Bool {
  every frame: Frame {
    allowed.has(frame) or @is_retired(frame) == before.is_retired(frame)
  }
}

// Whether `done` adds to `earlier` all that has happened since `before`, and nothing else.
spec fn Layer.accounts_for(self, before: Layer, done: Actions, earlier: Actions) -> Bool {
  @lists_retired(before, done.retired, earlier.retired)
    and @lists_real_moves(before, done.moved, earlier.moved)
    and @lists_real_moves(before, done.reloaded, earlier.reloaded)
    and @lists_pages(before, done, earlier)
    and @lists_each_page_once(before, done, earlier)
}

spec fn Layer.lists_retired(self, before: Layer, retired: [Frame], earlier: [Frame]) -> Bool {
  retired.size - earlier.size == @retired_count() - before.retired_count() and every frame: Frame {
    retired.has(frame)
      == (earlier.has(frame) or (@is_retired(frame) and not before.is_retired(frame)))
  }
}

spec fn Layer.lists_real_moves(self, before: Layer, moves: [Move], earlier: [Move]) -> Bool {
  every move in moves { earlier.has(move) or @has_made(before, move) }
}

spec fn Layer.lists_pages(self, before: Layer, done: Actions, earlier: Actions) -> Bool {
  every page: Page {
    names(done.lost, page)
        == (names(earlier.lost, page) or (@is_lost(page) and not before.is_lost(page)))
      and done.waiting.has(page)
        == (earlier.waiting.has(page) or (@is_waiting(page) and not before.is_waiting(page)))
      and if @frame_of(page) is some(frame) and before.frame_of(page) != frame {
        names_move(done, page, frame)
      }
  }
}

spec fn Layer.lists_each_page_once(self, before: Layer, done: Actions, earlier: Actions) -> Bool {
  every page: Page {
    times_named(done, page) == times_named(earlier, page) + Int(@place(page) != before.place(page))
  }
}

spec fn Layer.has_made(self, before: Layer, move: Move) -> Bool {
  before.frame_of(move.page) == move.from
    and @frame_of(move.page) == move.to
    and move.from != move.to
}

spec fn times_named(done: Actions, page: Page) -> Int {
  done.moved.count(move => move.page == page)
    + done.reloaded.count(move => move.page == page)
    + done.waiting.count(each => each == page)
    + done.lost.count(loss => loss.page == page)
}

spec fn Layer.lists_owners(self, lost: [Loss]) -> Bool {
  every loss in lost {
    every task: Task { loss.owners.has(task) == @owns(task, loss.page) }
  }
}

spec fn names(lost: [Loss], page: Page) -> Bool {
  any loss in lost { loss.page == page }
}

spec fn names_move(done: Actions, page: Page, to: Frame) -> Bool {
  (any move in done.moved { move.page == page and move.to == to })
    or any move in done.reloaded { move.page == page and move.to == to }
}

pub spec fn Layer.is_at_risk(self, page: Page) -> Bool {
  @frame_of(page) is some(frame) and not @frames.is_sound(frame)
}

spec fn Layer.is_described_by(self, risk: PageAtRisk) -> Bool {
  @frame_of(risk.page) == risk.frame
    and risk.has_clean_copy == (@clean_copy(risk.page) is not none)
    and every task: Task { risk.owners.has(task) == @owns(task, risk.page) }
}

spec fn Layer.is_rescued_before(self, frame: Frame, other: Frame) -> Bool {
  if @stake(frame) == @stake(other) {
    Int(frame) < Int(other)
  } else {
    @stake(frame) is :only_copy or @stake(other) is :nothing
  }
}

spec fn Layer.is_faulty(self, frame: Frame) -> Bool {
  Int(frame) < @frames.count() and not @frames.is_sound(frame) and not @is_retired(frame)
}

// Whether a faulty frame has been emptied or retired.
spec fn Layer.is_vacated(self, before: Layer, frame: Frame) -> Bool {
  Int(frame) < @frames.count()
    and before.is_faulty(frame)
    and (@is_retired(frame) or @frames.holder(frame) != before.frames.holder(frame))
}

spec fn Layer.rescues_in_order(self, before: Layer) -> Bool {
  every gone: Frame {
    every kept: Frame {
      if @is_vacated(before, gone) and before.is_faulty(kept) and not @is_vacated(before, kept) {
        before.is_rescued_before(gone, kept)
      }
    }
  }
}

// A vacated frame is retired, or is free if the budget is spent. No other frame is retired.
spec fn Layer.retires_what_it_can(self, before: Layer) -> Bool {
  every frame: Frame {
    if @is_vacated(before, frame) {
      @is_retired(frame) or (@frames.is_free(frame) and @budget_left() == 0)
    } else {
      @is_retired(frame) == before.is_retired(frame)
    }
  }
}

// No page stays at risk while the budget goes to an empty frame.
spec fn Layer.keeps_budget_for_pages(self, before: Layer) -> Bool {
  every page: Page {
    every frame: Frame {
      if @is_at_risk(page) and before.frames.is_free(frame) { not @is_retired(frame) }
    }
  }
}

// Unless a frame was unreadable, the budget is kept to, and as many pages can be mapped as before.
spec fn Layer.keeps_room(self, before: Layer) -> Bool {
  Memory.transfer returned false
    or (@is_within_budget(before) and @available_frames() == before.available_frames())
}

// A page that leaves its frame is moved intact, unless the memory said that it's unreadable. Then
// the frame is retired, and the page is lost just if it had no clean copy.
spec fn Layer.harms_only_unreadable(self, before: Layer, done: Actions) -> Bool {
  every page: Page {
    if before.frame_of(page) is some(from) and @frame_of(page) != from {
      (@frame_of(page) is not none and is_moved(done.moved, page))
        or (Memory.transfer(from) returned false
          and @is_retired(from)
          and @is_lost(page) == (before.clean_copy(page) is none))
    }
  }
}

// There's a step for each page, and for each retired frame that was free.
spec fn Layer.steps_in(self, done: Actions) -> Int {
  pages_named(done) + done.retired.count(frame => @frames.is_free(frame))
}

spec fn pages_named(done: Actions) -> Int {
  done.moved.size + done.reloaded.size + done.waiting.size + done.lost.size
}

spec fn Layer.is_settled(self) -> Bool {
  if any page: Page { @is_at_risk(page) } {
    not @frames.has_sound_spare()
  } else {
    @budget_left() == 0 or every frame: Frame { not @is_faulty(frame) }
  }
}
