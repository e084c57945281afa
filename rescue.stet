// Finds the pages that reports have left in faulty frames, and moves them a few at a time.

part of retire

pub data PageAtRisk { page: Page, frame: Frame, owners: List<Task>, has_clean_copy: Bool }

// Lists every page whose frame has a bad cell or is on a condemned line. Those with no clean copy
// come first, and each group is in order of frame.
pub fn Layer.pages_at_risk(self) -> List<PageAtRisk> {
  claim every risk in result { @is_at_risk(risk.page) and @is_described_by(risk) }
  claim every page: Page {
    if @is_at_risk(page) {
      any risk in result { risk.page == page }
    }
  }

  claim every i in 1..result.size { @is_rescued_before(result[i - 1].frame, result[i].frame) }

  numbers = @frames.at_risk.list()
  var only_copies = List<PageAtRisk>(), clean = List<PageAtRisk>()
  for i, n in numbers {
    invariant @is_sorted_group(only_copies, false, numbers[..i])
      and @is_sorted_group(clean, true, numbers[..i])
    invariant every k in 0..i {
      (any risk in only_copies { Int(risk.frame) == numbers[k] })
        or any risk in clean { Int(risk.frame) == numbers[k] }
    }

    risk = @page_at_risk(Frame(u32(n)))
    if risk.has_clean_copy { clean.push(risk) } else { only_copies.push(risk) }
  }

  prove every page: Page {
    if @is_at_risk(page) and @frame_of(page) is some(frame) { @frames.at_risk.has(Int(frame)) }
  }

  risks = only_copies + clean
  prove every n in numbers {
    any risk in risks { Int(risk.frame) == n }
  }

  prove every risk in risks { @frames.holder(risk.frame) == risk.page }
  prove every risk in risks {
    @stake(risk.frame) == if risk.has_clean_copy { :clean_page } else { :only_copy }
  }

  risks
}

// The size of `pages_at_risk()`, without making the list.
internal fn Layer.at_risk_count(self) -> Size { @frames.at_risk_count }

fn Layer.page_at_risk(self, frame: Frame) -> PageAtRisk {
  proved require @frames.at_risk.has(Int(frame))

  claim result.frame == frame and @is_at_risk(result.page) and @is_described_by(result)

  page = @frames.holder(frame) else never
  var owners = @pages.owners(page).list()
  owners.sort()
  PageAtRisk { page, frame, owners, has_clean_copy: @stake(frame) is :clean_page }
}

// Takes up to `limit` steps, each of which moves the first of `pages_at_risk()` to a sound frame.
// Once there are none, each retires the lowest faulty frame, while the budget lasts.
pub fn Layer.rescue(edit self, limit: Int) -> Rescue fails NegativeLimit uses Memory {
  claim fails == (limit < 0)
  claim if limit <= 0 { identical(self, old self) }
  claim @keeps_owners_and_copies(old self) and @moves_to_sound_frames(old self)
  claim @keeps_budget_and_room(old self) and @waits_only_for_store(old self)
  claim @rescues_in_order(old self) and @retires_what_it_can(old self)
  claim @keeps_budget_for_pages(old self)
  claim if succeeds { @harms_only_unreadable(old self, result) }

  // The result names all that happened, each thing once, and nothing else.
  claim if succeeds { @lists_just_what_happened(old self, result, no_actions()) }

  claim if succeeds { @lists_owners(result.lost) and were_copied(result.moved, []) }
  claim if succeeds { result.still_at_risk == @frames.at_risk_count }

  // It only stops short of its limit if there's nothing more that it can do.
  claim if succeeds {
    steps = (old self).steps_in(result)
    steps == limit or (steps < limit and @is_settled())
  }

  if limit < 0 { fail NegativeLimit { limit } }

  var done = no_actions(), search = Search {}
  for step in 0..limit {
    invariant if step == 0 { identical(self, old self) }

    // The claims above hold after each step. The prover can find these, but they explain its proof.
    invariant @empties_frames_as_listed(old self, done, no_actions())
      and @moves_to_sound_frames(old self)
    invariant @keeps_budget_and_room(old self) and @waits_only_for_store(old self)
    invariant @rescues_in_order(old self) and @retires_what_it_can(old self)
    invariant @harms_only_unreadable(old self, done) and were_copied(done.moved, [])
    invariant (old self).steps_in(done) == step and @has_none_behind(search)

    if not @can_rescue() { break }
    frame = @next_to_rescue(edit search)
    spec between = self
    spec so_far = done
    prove not @is_vacated(old self, frame)
    @vacate(frame, edit done)
    proof {
      sound_moves_add_up(old self, between, self)
      actions_add_up(old self, between, self, no_actions(), so_far, done)
      rescue_steps_add_up(old self, between, self, frame)
      search_stays_valid(between, self, search)
    }
  }

  proof pages_come_first(old self, self)

  done.still_at_risk = @at_risk_count()
  done
}

// While a page is at risk, the budget is kept for its frame.
fn Layer.can_rescue(self) -> Bool {
  claim result != @is_settled()

  if @at_risk_count() > 0 { return @frames.sound_spare() is not none }
  @budget_left() > 0 and @frames.has_faulty_spare()
}

// How far a rescue has looked through each set of frames. Its steps add to none of them, so it
// never has to look back.
data Search { urgent: Int = 0, at_risk: Int = 0, faulty: Int = 0 }

fn Layer.next_to_rescue(self, edit search: Search) -> Frame {
  proved require not @is_settled() and @has_none_behind(search)

  claim @is_next_to_rescue(result) and @has_none_behind(search)

  n = next_in(@pages.urgent, edit search.urgent)
    else next_in(@frames.at_risk, edit search.at_risk)
    else next_in(@frames.faulty_in_service, edit search.faulty)
    else never
  Frame(u32(n))
}

fn next_in(set: BitSet, edit from: Int) -> Size? {
  found = set.first_from(from)
  from = found else Int.max_value()
  found
}
