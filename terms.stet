// Every term that the layer's claims use, by subject. They're never compiled. Where a term takes
// `before`, it compares the layer with that earlier one.

part of retire

// One page

spec fn Layer.place(self, page: Page) -> Place {
  if Int(page) < @pages.count() { @pages.entries[Int(page)].place } else { :unmapped }
}

pub spec fn Layer.is_mapped(self, page: Page) -> Bool { @place(page) is not :unmapped }

pub spec fn Layer.is_lost(self, page: Page) -> Bool { @place(page) is :lost }

pub spec fn Layer.is_waiting(self, page: Page) -> Bool { @place(page) is :waiting(_) }

pub spec fn Layer.is_at_risk(self, page: Page) -> Bool {
  @frame_of(page) is some(frame) and not @frames.is_sound(frame)
}

spec fn Layer.is_cut_off(self, task: Task, page: Page) -> Bool {
  Int(page) < @pages.count() and @pages.entries[Int(page)].owners.is_cut_off(task)
}

pub spec fn Layer.is_lost_to(self, task: Task, page: Page) -> Bool {
  @owns(task, page) and (@is_lost(page) or @is_cut_off(task, page))
}

pub spec fn Layer.can_use(self, task: Task, page: Page) -> Bool {
  @owns(task, page) and not @is_lost_to(task, page)
}

pub spec fn Layer.clean_copy(self, page: Page) -> Source? {
  match @place(page) {
    :in_frame(_, source) => source
    :waiting(source) => source
    :unmapped | :lost => none
  }
}

pub spec fn Layer.has_stored_copy(self, page: Page) -> Bool { @pages.stored.has(Int(page)) }

spec fn Layer.holds_only_copy(self, frame: Frame) -> Bool {
  Int(frame) < @frames.count() and @frames.holder(frame) is some(page) and @clean_copy(page) is none
}

spec fn Layer.data_from(self, source: Source, page: Page) -> Data {
  if source is :zeros { :zeros } else { @contents.in_store(page) }
}

spec fn Layer.was_refused_by_store(self, page: Page) -> Bool {
  @clean_copy(page) == :stored and Memory.load(page) returned false
}

// What a call changes, and what it leaves alone

// The page has the same frame, copies and owners.
spec fn Layer.is_unchanged(self, before: Layer, page: Page) -> Bool {
  @pages.count() == before.pages.count()
    and @has_stored_copy(page) == before.has_stored_copy(page)
    and if Int(page) < @pages.count() {
      identical(@pages.entries[Int(page)], before.pages.entries[Int(page)])
    }
}

spec fn Layer.changes_only(self, before: Layer, changed: Page?) -> Bool {
  every page: Page { changed == page or @is_unchanged(before, page) }
}

spec fn Layer.has_same_owners(self, before: Layer, page: Page) -> Bool {
  every task: Task { @owns(task, page) == before.owns(task, page) }
}

// The task no longer owns the page. Any other owners keep it as it was, unless they're all cut off,
// and then it's lost. If there are none, it's unmapped.
spec fn Layer.is_given_up(self, before: Layer, task: Task, page: Page) -> Bool {
  (every each: Task {
    @owns(each, page) == (each != task and before.owns(each, page))
      and @is_cut_off(each, page) == (each != task and before.is_cut_off(each, page))
  })
    and if any other: Task { @owns(other, page) and not @is_cut_off(other, page) } {
      @place(page) == before.place(page)
    } else if any other: Task { @owns(other, page) } {
      @is_lost(page)
    } else {
      not @is_mapped(page)
    }
}

// No page changes owners, or gains or loses a copy, and a page is only disturbed by leaving its
// frame. So none comes back once it's lost.
spec fn Layer.keeps_owners_and_copies(self, before: Layer) -> Bool {
  identical(@geometry, before.geometry)
    and @frames.budget == before.frames.budget
    and @pages.count() == before.pages.count()
    and (every frame: Frame {
      if before.is_retired(frame) { @is_retired(frame) }
    })
    and every page: Page {
      if Int(page) < @pages.count() {
        identical(@pages.entries[Int(page)].owners, before.pages.entries[Int(page)].owners)
          and @clean_copy(page) == before.clean_copy(page)
          and @has_stored_copy(page) == before.has_stored_copy(page)
          and (@is_unchanged(before, page)
            or (before.frame_of(page) is some(from) and @frame_of(page) != from))
      }
    }
}

spec fn Layer.new_frames_are_sound(self, before: Layer) -> Bool {
  every page: Page {
    if @frame_of(page) is some(frame) and before.frame_of(page) != frame { @frames.is_sound(frame) }
  }
}

// Pages only leave frames that aren't sound, and only for ones that are. So no page moves twice.
spec fn Layer.moves_to_sound_frames(self, before: Layer) -> Bool {
  @new_frames_are_sound(before)
    and (every page: Page {
      if before.frame_of(page) is some(frame) and before.frames.is_sound(frame) {
        @is_unchanged(before, page)
      }
    })
    and if not before.frames.has_sound_spare() {
      @changes_only(before, none) and not @frames.has_sound_spare()
    }
}

spec fn Layer.waits_only_for_store(self, before: Layer) -> Bool {
  every page: Page {
    if @is_waiting(page) and not before.is_waiting(page) { @was_refused_by_store(page) }
  }
}

spec fn Layer.retired_only(self, before: Layer, allowed: [Frame]) -> Bool {
  every frame: Frame {
    allowed.has(frame) or @is_retired(frame) == before.is_retired(frame)
  }
}

// A page only leaves a frame that's retired. That's so in a report, but a rescue with no budget
// frees the frame instead.
spec fn Layer.retires_emptied_frames(self, before: Layer) -> Bool {
  every page: Page {
    if before.frame_of(page) is some(from) and @frame_of(page) != from { @is_retired(from) }
  }
}

spec fn Layer.is_within_budget(self, before: Layer) -> Bool {
  @retired_count() <= max(before.retired_count(), @frames.budget)
}

// What an outcome or a rescue lists

// Whether `done` adds to `earlier` all that has happened since `before`, and nothing else.
spec fn Layer.lists_just_what_happened(
  self,
  before: Layer,
  done: Actions,
  earlier: Actions,
) -> Bool {
  @lists_retired(before, done.retired, earlier.retired)
    and @lists_real_moves(before, done.moved, earlier.moved)
    and @lists_real_moves(before, done.reloaded, earlier.reloaded)
    and @lists_pages(before, done, earlier)
    and @lists_each_page_once(before, done, earlier)
}

spec fn Layer.lists_retired(self, before: Layer, retired: [Frame], earlier: [Frame]) -> Bool {
  retired.size - earlier.size == @retired_count() - before.retired_count() and every frame: Frame {
    retired.has(frame)
      == (earlier.has(frame) or (@is_retired(frame) and not before.is_retired(frame)))
  }
}

spec fn Layer.lists_real_moves(self, before: Layer, moves: [Move], earlier: [Move]) -> Bool {
  every move in moves { earlier.has(move) or @has_made_move(before, move) }
}

spec fn Layer.has_made_move(self, before: Layer, move: Move) -> Bool {
  before.frame_of(move.page) == move.from
    and @frame_of(move.page) == move.to
    and move.from != move.to
}

spec fn Layer.lists_pages(self, before: Layer, done: Actions, earlier: Actions) -> Bool {
  every page: Page {
    is_listed_as_lost(done.lost, page)
        == (is_listed_as_lost(earlier.lost, page) or (@is_lost(page) and not before.is_lost(page)))
      and done.waiting.has(page)
        == (earlier.waiting.has(page) or (@is_waiting(page) and not before.is_waiting(page)))
      and if @frame_of(page) is some(frame) and before.frame_of(page) != frame {
        is_listed_in_new_frame(done, page, frame)
      }
  }
}

spec fn Layer.lists_each_page_once(self, before: Layer, done: Actions, earlier: Actions) -> Bool {
  every page: Page {
    times_listed(done, page)
      == times_listed(earlier, page) + Int(@place(page) != before.place(page))
  }
}

spec fn Layer.lists_owners(self, lost: [Loss]) -> Bool {
  every loss in lost {
    every task: Task { loss.owners.has(task) == @owns(task, loss.page) }
  }
}

// The memory really made each new move.
spec fn were_copied(moves: [Move], earlier: [Move]) -> Bool {
  every move in moves {
    earlier.has(move) or Memory.transfer(move.from, move.to) returned true
  }
}

spec fn is_listed_as_moved(moved: [Move], page: Page) -> Bool {
  any move in moved { move.page == page }
}

spec fn is_listed_as_lost(lost: [Loss], page: Page) -> Bool {
  any loss in lost { loss.page == page }
}

// Whether the page is listed as moved or reloaded to this frame.
spec fn is_listed_in_new_frame(done: Actions, page: Page, to: Frame) -> Bool {
  (any move in done.moved { move.page == page and move.to == to })
    or any move in done.reloaded { move.page == page and move.to == to }
}

spec fn times_listed(done: Actions, page: Page) -> Int {
  done.moved.count(move => move.page == page)
    + done.reloaded.count(move => move.page == page)
    + done.waiting.count(each => each == page)
    + done.lost.count(loss => loss.page == page)
}

spec fn pages_listed(done: Actions) -> Int {
  done.moved.size + done.reloaded.size + done.waiting.size + done.lost.size
}

// Reports

// The history decides, unless the frame is on a line that was condemned earlier. It then counts
// just this report's line as newly condemned.
spec fn Layer.diagnoses_by_history(
  self,
  before: Layer,
  reported: Frame,
  at: Duration,
  outcome: Outcome,
) -> Bool {
  (every line: Line {
    @history.is_condemned(line)
      == (before.history.is_condemned(line) or outcome.diagnosis == :line(line))
  })
    and if before.frames.is_on_condemned_line(reported) {
      outcome.diagnosis is :known_line and identical(@history, before.history)
    } else {
      outcome.diagnosis == before.history.diagnosis(outcome.cell, at)
        and @history.has_recorded(before.history, outcome.cell, at)
    }
}

// A line is only condemned if a different cell on it was reported earlier, and neither cell is on a
// line that's already condemned.
spec fn Layer.has_evidence_for(self, outcome: Outcome) -> Bool {
  if outcome.diagnosis is :line(line) {
    @history.has_other_evidence(line, outcome.cell)
      and not @history.is_on_condemned_line(outcome.cell)
  }
}

// Frames only stop being sound by being endangered, so the layer can't run out of them otherwise.
spec fn Layer.marks_just_endangered(self, before: Layer, outcome: Outcome) -> Bool {
  every frame: Frame {
    @frames.is_sound(frame)
        == (before.frames.is_sound(frame)
          and not @is_endangered(frame, outcome.cell, outcome.diagnosis))
      and @frames.is_on_condemned_line(frame)
        == (before.frames.is_on_condemned_line(frame)
          or (outcome.diagnosis is :line(_)
            and @is_endangered(frame, outcome.cell, outcome.diagnosis)))
  }
}

// A frame is only retired if it's endangered, or if it's the one with an uncorrectable error. So
// unless a line is condemned, none is retired but the one that had the error.
spec fn Layer.retires_only_endangered(
  self,
  before: Layer,
  reported: Frame,
  outcome: Outcome,
) -> Bool {
  (every frame in outcome.retired {
    @is_endangered(frame, outcome.cell, outcome.diagnosis)
      or @is_reported_unreadable(frame, outcome)
  }) and if outcome.diagnosis is not :line(_) { @retired_only(before, [reported]) }
}

// Every endangered frame is retired, unless the budget is spent or its page has nowhere to go.
spec fn Layer.deals_with_all_endangered(self, outcome: Outcome) -> Bool {
  every frame: Frame {
    if @is_endangered(frame, outcome.cell, outcome.diagnosis) { @is_dealt_with(frame) }
  }
}

// Apart from an unreadable frame, which always goes, a short budget is spent in order of urgency.
spec fn Layer.spends_budget_by_urgency(
  self,
  before: Layer,
  reported: Frame,
  outcome: Outcome,
) -> Bool {
  if @frames.has_sound_spare() {
    every kept: Frame {
      if @is_endangered(kept, outcome.cell, outcome.diagnosis) and not @is_retired(kept) {
        every gone in outcome.retired {
          @is_reported_unreadable(gone, outcome) or before.goes_first(gone, kept, reported)
        }
      }
    }
  }
}

// No page stays at risk, with somewhere to go, because the budget was spent on an empty frame.
spec fn Layer.spends_budget_on_pages_first(self, before: Layer, outcome: Outcome) -> Bool {
  if @frames.has_sound_spare() and not outcome.at_risk.is_empty() {
    every gone in outcome.retired {
      not before.frames.is_free(gone) or @is_reported_unreadable(gone, outcome)
    }
  }
}

// The frame is retired, and its page is lost just if it had no clean copy.
spec fn Layer.has_written_off(self, before: Layer, frame: Frame) -> Bool {
  @is_retired(frame) and every page: Page {
    if before.frame_of(page) == frame { @is_lost(page) == (before.clean_copy(page) is none) }
  }
}

// A page that leaves its frame is moved intact to a sound one, unless the memory said that the
// frame is unreadable. So nothing else can lose it, or harm its owners.
spec fn Layer.moves_readable_pages_intact(self, before: Layer, outcome: Outcome) -> Bool {
  were_copied(outcome.moved, [])
    and (every move in outcome.moved {
      not @is_reported_unreadable(move.from, outcome) and @frames.is_sound(move.to)
    })
    and every page: Page {
      if before.frame_of(page) is some(from) and @is_retired(from) {
        is_listed_as_moved(outcome.moved, page)
          or @is_reported_unreadable(from, outcome)
          or Memory.transfer(from) returned false
      }
    }
}

// The pages that are left in endangered frames are the ones that are listed as at risk.
spec fn Layer.lists_pages_left_at_risk(self, outcome: Outcome) -> Bool {
  every page: Page {
    outcome.at_risk.has(page)
      == (@frame_of(page) is some(own) and @is_endangered(own, outcome.cell, outcome.diagnosis))
  }
}

// Whether a frame holds the bad cell, or part of the failing line, that a report found.
spec fn Layer.is_endangered(self, frame: Frame, cell: Cell, diagnosis: Diagnosis) -> Bool {
  match diagnosis {
    :isolated | :known_line => false
    :cell => @geometry.holds(frame, cell)
    :line(line) => @geometry.crosses(line, frame)
  }
}

spec fn Layer.is_reported_unreadable(self, frame: Frame, outcome: Outcome) -> Bool {
  outcome.severity is :uncorrectable and @geometry.holds(frame, outcome.cell)
}

// The frame is retired, or else the budget is spent or its page has nowhere to go.
spec fn Layer.is_dealt_with(self, frame: Frame) -> Bool {
  @is_retired(frame)
    or @budget_left() == 0
    or not (@frames.is_free(frame) or @frames.has_sound_spare())
}

spec fn Layer.goes_first(self, frame: Frame, other: Frame, reported: Frame) -> Bool {
  @urgency(frame, reported) >= @urgency(other, reported)
}

// This doesn't use `Turn`, so that a slip in its order can't change the claims too.
spec fn Layer.urgency(self, frame: Frame, reported: Frame) -> Int {
  if @stake(frame) is :nothing { return Int(frame == reported) }
  if frame == reported { 4 } else if @stake(frame) is :only_copy { 3 } else { 2 }
}

// Rescues

spec fn Layer.is_described_by(self, risk: PageAtRisk) -> Bool {
  @frame_of(risk.page) == risk.frame
    and risk.has_clean_copy == (@clean_copy(risk.page) is not none)
    and every task: Task { risk.owners.has(task) == @owns(task, risk.page) }
}

spec fn Layer.is_rescued_before(self, frame: Frame, other: Frame) -> Bool {
  if @stake(frame) == @stake(other) {
    Int(frame) < Int(other)
  } else {
    @stake(frame) is :only_copy or @stake(other) is :nothing
  }
}

spec fn Layer.is_faulty_in_service(self, frame: Frame) -> Bool {
  Int(frame) < @frames.count() and not @frames.is_sound(frame) and not @is_retired(frame)
}

// Whether a faulty frame has been emptied or retired.
spec fn Layer.is_vacated(self, before: Layer, frame: Frame) -> Bool {
  Int(frame) < @frames.count()
    and before.is_faulty_in_service(frame)
    and (@is_retired(frame) or @frames.holder(frame) != before.frames.holder(frame))
}

// No frame is vacated while one that comes before it is left.
spec fn Layer.rescues_in_order(self, before: Layer) -> Bool {
  every gone: Frame {
    every kept: Frame {
      if @is_vacated(before, gone)
          and before.is_faulty_in_service(kept)
          and not @is_vacated(before, kept) {
        before.is_rescued_before(gone, kept)
      }
    }
  }
}

// A vacated frame is retired, or is free if the budget is spent. No other frame is retired.
spec fn Layer.retires_what_it_can(self, before: Layer) -> Bool {
  every frame: Frame {
    if @is_vacated(before, frame) {
      @is_retired(frame) or (@frames.is_free(frame) and @budget_left() == 0)
    } else {
      @is_retired(frame) == before.is_retired(frame)
    }
  }
}

// No page stays at risk while the budget goes to an empty frame.
spec fn Layer.keeps_budget_for_pages(self, before: Layer) -> Bool {
  every page: Page {
    every frame: Frame {
      if @is_at_risk(page) and before.frames.is_free(frame) { not @is_retired(frame) }
    }
  }
}

// Unless a frame was unreadable, the budget is kept to, and as many pages can be mapped as before.
spec fn Layer.keeps_budget_and_room(self, before: Layer) -> Bool {
  Memory.transfer returned false
    or (@is_within_budget(before) and @available_frames() == before.available_frames())
}

// A page that leaves its frame is moved intact, unless the memory said that it's unreadable. Then
// the frame is retired, and the page is lost just if it had no clean copy.
spec fn Layer.harms_only_unreadable(self, before: Layer, done: Actions) -> Bool {
  every page: Page {
    if before.frame_of(page) is some(from) and @frame_of(page) != from {
      (@frame_of(page) is not none and is_listed_as_moved(done.moved, page))
        or (Memory.transfer(from) returned false
          and @is_retired(from)
          and @is_lost(page) == (before.clean_copy(page) is none))
    }
  }
}

// There's a step for each page, and for each retired frame that was free.
spec fn Layer.steps_in(self, done: Actions) -> Int {
  pages_listed(done) + done.retired.count(frame => @frames.is_free(frame))
}

// There's nothing more that a rescue can do.
spec fn Layer.is_settled(self) -> Bool {
  if any page: Page { @is_at_risk(page) } {
    not @frames.has_sound_spare()
  } else {
    @budget_left() == 0 or every frame: Frame { not @is_faulty_in_service(frame) }
  }
}

// What the private steps of a report or a rescue guarantee to each other

// What any run of steps guarantees. Pages may leave their frames, and frames may be retired, but
// nothing else changes, and `done` adds just that to `earlier`.
spec fn Layer.empties_frames_as_listed(
  self,
  before: Layer,
  done: Actions,
  earlier: Actions,
) -> Bool {
  @keeps_owners_and_copies(before)
    and identical(@history, before.history)
    and identical(@latest, before.latest)
    and @frames.has_same_health(before.frames)
    and @lists_just_what_happened(before, done, earlier)
    and done.moved.starts_with(earlier.moved)
    and done.reloaded.starts_with(earlier.reloaded)
    and if before.lists_owners(earlier.lost) { @lists_owners(done.lost) }
}

// Each faulty frame that's still in service has the same page in it, with or without a clean copy.
spec fn Layer.leaves_faulty_frames_alone(self, before: Layer) -> Bool {
  every frame: Frame {
    if Int(frame) < @frames.count() and not @is_retired(frame) and not @frames.is_sound(frame) {
      @frames.holder(frame) == before.frames.holder(frame) and @stake(frame) == before.stake(frame)
    }
  }
}

spec fn Layer.are_faulty(self, frames: [Frame]) -> Bool {
  every frame in frames { Int(frame) < @frames.count() and not @frames.is_sound(frame) }
}

// The marked frames are faulty now, and nothing else has changed.
spec fn Layer.has_marked(self, before: Layer, marked: [Frame], health: Health) -> Bool {
  identical(@geometry, before.geometry)
    and identical(@history, before.history)
    and identical(@latest, before.latest)
    and identical(@pages.entries, before.pages.entries)
    and identical(@pages.stored, before.pages.stored)
    and @frames.differs_only_at(before.frames, none)
    and @frames.retired_count == before.frames.retired_count
    and @frames.available() == before.frames.available()
    and every frame: Frame {
      @frames.is_sound(frame) == (before.frames.is_sound(frame) and not marked.has(frame))
        and @frames.is_on_condemned_line(frame)
          == (before.frames.is_on_condemned_line(frame)
            or (health is :on_condemned_line and marked.has(frame)))
    }
}

spec fn unreadable_frame(severity: Severity, reported: Frame) -> Frame? {
  if severity is :uncorrectable { reported } else { none }
}

// Each retired frame's page was copied, unless the frame was reported or found to be unreadable.
spec fn Layer.copies_what_it_can(
  self,
  before: Layer,
  done: Actions,
  earlier: Actions,
  unreadable: Frame?,
) -> Bool {
  were_copied(done.moved, earlier.moved) and every page: Page {
    if before.frame_of(page) is some(from) and @is_retired(from) {
      is_listed_as_moved(done.moved, page)
        or unreadable == from
        or Memory.transfer(from) returned false
    }
  }
}

// While a sound frame is free, no endangered frame is retired before a more urgent one.
spec fn Layer.retires_in_order(
  self,
  before: Layer,
  endangered: [Frame],
  reported: Frame,
  unreadable: Frame?,
) -> Bool {
  if @frames.has_sound_spare() {
    every kept in endangered {
      every gone in endangered {
        if not @is_retired(kept) and @is_retired(gone) and not before.is_retired(gone) {
          unreadable == gone or before.goes_first(gone, kept, reported)
        }
      }
    }
  }
}

spec fn Layer.vacates_only(self, before: Layer, frame: Frame) -> Bool {
  every other: Frame { other == frame or not @is_vacated(before, other) }
}

spec fn Layer.can_vacate(self, frame: Frame) -> Bool {
  @is_faulty_in_service(frame)
    and if @frames.is_free(frame) { @budget_left() > 0 } else { @frames.has_sound_spare() }
}

// The frame is empty, and is retired unless the budget is spent. It's listed as one step.
spec fn Layer.has_vacated_and_listed(
  self,
  before: Layer,
  frame: Frame,
  done: Actions,
  earlier: Actions,
) -> Bool {
  @is_vacated(before, frame)
    and @frames.holder(frame) is none
    and (@is_retired(frame) or @budget_left() == 0)
    and pages_listed(done) == pages_listed(earlier) + Int(not before.frames.is_free(frame))
    and done.retired == if @is_retired(frame) { earlier.retired + [frame] } else { earlier.retired }
}

spec fn Layer.is_next_to_rescue(self, frame: Frame) -> Bool {
  @can_vacate(frame) and every other: Frame {
    if @is_faulty_in_service(other) and other != frame { @is_rescued_before(frame, other) }
  }
}

// The search hasn't gone past any frame that's still to be vacated.
spec fn Layer.has_none_behind(self, search: Search) -> Bool {
  (every n: Int {
    if @pages.urgent.has(n) { n >= search.urgent }
  })
    and (every n: Int {
      if @frames.at_risk.has(n) { n >= search.at_risk }
    })
    and every n: Int {
      if @frames.faulty_in_service.has(n) { n >= search.faulty }
    }
}
