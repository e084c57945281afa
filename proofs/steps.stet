// How the steps of a report or a rescue add up to its claims. Only the prover needs this file.

part of retire

// One of the two groups of pages at risk, as far as the frames that have been seen.
spec fn Layer.is_sorted_group(self, risks: [PageAtRisk], is_clean: Bool, seen: [Size]) -> Bool {
  (every i in 1..risks.size { Int(risks[i - 1].frame) < Int(risks[i].frame) })
    and every risk in risks {
      @is_at_risk(risk.page)
        and @is_described_by(risk)
        and risk.has_clean_copy == is_clean
        and seen.size > 0
        and Int(risk.frame) <= seen[seen.size - 1]
    }
}

spec fn disturbs_no_page_twice(a: Layer, b: Layer, c: Layer) -> Bool {
  every page: Page { b.is_unchanged(a, page) or c.is_unchanged(b, page) }
}

proof fn sound_moves_add_up(a: Layer, b: Layer, c: Layer) {
  require b.keeps_owners_and_copies(a),
    c.keeps_owners_and_copies(b),
    b.frames.has_same_health(a.frames),
    c.frames.has_same_health(b.frames)
  require b.moves_to_sound_frames(a), c.moves_to_sound_frames(b)

  claim disturbs_no_page_twice(a, b, c)
  claim c.moves_to_sound_frames(a)
}

proof fn report_steps_add_up(
  a: Layer,
  b: Layer,
  c: Layer,
  first: Actions,
  second: Actions,
  third: Actions,
) {
  require b.empties_frames_as_listed(a, second, first),
    c.empties_frames_as_listed(b, third, second),
    disturbs_no_page_twice(a, b, c)
  require b.retires_emptied_frames(a), c.retires_emptied_frames(b)

  claim c.empties_frames_as_listed(a, third, first) and c.retires_emptied_frames(a)

  actions_add_up(a, b, c, first, second, third)
}

proof fn actions_add_up(
  a: Layer,
  b: Layer,
  c: Layer,
  first: Actions,
  second: Actions,
  third: Actions,
) {
  require b.empties_frames_as_listed(a, second, first),
    c.empties_frames_as_listed(b, third, second),
    disturbs_no_page_twice(a, b, c)

  claim c.empties_frames_as_listed(a, third, first)

  prove c.frames.has_same_health(a.frames)
  prove c.lists_real_moves(a, third.moved, first.moved)
  prove c.lists_real_moves(a, third.reloaded, first.reloaded)
  prove c.lists_pages(a, third, first)
  prove c.lists_each_page_once(a, third, first)
}

// `marked` is the layer between the diagnosis and the response, which is where the order is chosen.
proof fn response_is_by_urgency(
  before: Layer,
  marked: Layer,
  after: Layer,
  reported: Frame,
  endangered: [Frame],
  outcome: Outcome,
) {
  spec unreadable = unreadable_frame(outcome.severity, reported)

  require marked.frames.differs_only_at(before.frames, none),
    identical(marked.pages.entries, before.pages.entries)
  require after.frames.count() == before.frames.count(),
    after.geometry.holds(reported, outcome.cell)
  require marked.are_faulty(endangered), endangered.is_empty() or endangered.has(reported)
  require every frame: Frame {
    endangered.has(frame) == after.is_endangered(frame, outcome.cell, outcome.diagnosis)
  }

  require every gone in outcome.retired { endangered.has(gone) or unreadable == gone }
  require after.lists_retired(marked, outcome.retired, []), after.lists_pages_left_at_risk(outcome)
  require after.retires_in_order(marked, endangered, reported, unreadable)
  require if after.frames.has_sound_spare() { after.leaves_faulty_frames_alone(marked) }
  require after.are_faulty(endangered)

  claim after.spends_budget_by_urgency(before, reported, outcome)
  claim after.spends_budget_on_pages_first(before, outcome)

  prove every frame in endangered { marked.stake(frame) == before.stake(frame) }
  prove after.retires_in_order(before, endangered, reported, unreadable)
  prove every gone in outcome.retired { after.is_retired(gone) and not before.is_retired(gone) }
  prove if after.frames.has_sound_spare() and not outcome.at_risk.is_empty() {
    after.frame_of(outcome.at_risk[0]) is some(kept)
      and endangered.has(kept)
      and not after.is_retired(kept)
      and before.stake(kept) is not :nothing
  }
}

proof fn rescue_steps_add_up(a: Layer, b: Layer, c: Layer, frame: Frame) {
  require b.keeps_owners_and_copies(a), c.keeps_owners_and_copies(b)
  require b.frames.has_same_health(a.frames), c.frames.has_same_health(b.frames)
  require b.rescues_in_order(a), b.retires_what_it_can(a), b.is_next_to_rescue(frame)
  require c.is_vacated(b, frame), c.vacates_only(b, frame), c.retired_only(b, [frame])
  require c.frames.holder(frame) is none, c.is_retired(frame) or c.budget_left() == 0
  require c.retired_count() >= b.retired_count()

  claim c.rescues_in_order(a) and c.retires_what_it_can(a)

  prove not b.is_vacated(a, frame)
  prove every each: Frame {
    c.is_vacated(a, each) == (each == frame or b.is_vacated(a, each))
  }

  prove every each: Frame {
    if a.is_faulty_in_service(each) and not b.is_vacated(a, each) {
      b.is_faulty_in_service(each) and b.stake(each) == a.stake(each)
    }
  }

  prove every each: Frame {
    if a.is_faulty_in_service(each) and not c.is_vacated(a, each) {
      a.is_rescued_before(frame, each)
    }
  }
}

proof fn search_stays_valid(a: Layer, b: Layer, search: Search) {
  require b.keeps_owners_and_copies(a),
    b.frames.has_same_health(a.frames),
    b.new_frames_are_sound(a)
  require a.has_none_behind(search)

  claim b.has_none_behind(search)

  prove every n: Int {
    if b.frames.faulty_in_service.has(n) {
      b.is_faulty_in_service(Frame(u32(n))) and a.frames.faulty_in_service.has(n)
    }
  }

  prove every n: Int {
    if b.frames.at_risk.has(n) {
      b.frames.holder(Frame(u32(n))) is some(page)
        and b.frame_of(page) == Frame(u32(n))
        and a.frame_of(page) == Frame(u32(n))
        and a.frames.holder(Frame(u32(n))) == page
    }
  }

  prove every n: Int {
    if b.frames.at_risk.has(n) { a.frames.at_risk.has(n) }
  }

  prove every n: Int {
    if b.pages.urgent.has(n) { a.pages.urgent.has(n) }
  }
}

proof fn pages_come_first(a: Layer, b: Layer) {
  require b.keeps_owners_and_copies(a),
    b.frames.has_same_health(a.frames),
    b.new_frames_are_sound(a)
  require b.rescues_in_order(a), b.retires_what_it_can(a)

  claim b.keeps_budget_for_pages(a)

  prove every page: Page {
    if b.is_at_risk(page) and b.frame_of(page) is some(kept) {
      a.is_faulty_in_service(kept) and not b.is_vacated(a, kept) and a.stake(kept) is not :nothing
    }
  }
}
