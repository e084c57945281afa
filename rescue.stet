// Finds the pages that reports have left in faulty frames, and moves them a few at a time.

part of retire

pub data PageAtRisk { page: Page, frame: Frame, owners: List<Task>, has_clean_copy: Bool }

pub data NegativeLimit { limit: Int }

NegativeLimit is Shown {
  fn text(self) -> Text { "a rescue can't have a limit of {@limit} steps" }
}

// Lists every page whose frame has a bad cell or is on a condemned line. Those with no clean copy
// come first, and each group is in order of frame.
pub fn Layer.pages_at_risk(self) -> List<PageAtRisk> {
  claim every risk in result { @is_at_risk(risk.page) and @is_described_by(risk) }
  claim every page: Page {
    if @is_at_risk(page) {
      any risk in result { risk.page == page }
    }
  }

  claim every i in 1..result.size { @is_rescued_before(result[i - 1].frame, result[i].frame) }

  var only_copies = List<PageAtRisk>(), clean = List<PageAtRisk>()
  for n in @frames.at_risk.list() {
    risk = @page_at_risk(Frame(u32(n)))
    if risk.has_clean_copy { clean.push(risk) } else { only_copies.push(risk) }
  }

  only_copies + clean
}

// The size of `pages_at_risk()`, without making the list.
internal fn Layer.at_risk_count(self) -> Size { @frames.at_risk_count }

fn Layer.page_at_risk(self, frame: Frame) -> PageAtRisk {
  proved require @frames.at_risk.has(Int(frame))

  claim result.frame == frame and @is_at_risk(result.page) and @is_described_by(result)

  page = @frames.holder(frame) else never
  var owners = @pages[Int(page)].owners.list()
  owners.sort()
  PageAtRisk { page, frame, owners, has_clean_copy: @stake(frame) is :clean_page }
}

// Takes up to `limit` steps, each of which moves the first of `pages_at_risk()` to a sound frame.
// Once there are none, each retires the lowest faulty frame, while the budget lasts.
pub fn Layer.rescue(edit self, limit: Int) -> Rescue fails NegativeLimit uses Memory {
  if limit < 0 { fail NegativeLimit { limit } }

  var done = Actions {}, search = Search {}
  for _ in 0..limit {
    if not @can_rescue() { break }
    frame = @next_to_rescue(edit search)
    @vacate(frame, edit done)
  }

  Actions { retired, moved, reloaded, waiting, lost } = take done
  Rescue { retired, moved, reloaded, waiting, lost, still_at_risk: @at_risk_count() }
}

// While a page is at risk, the budget is kept for its frame.
fn Layer.can_rescue(self) -> Bool {
  if @at_risk_count() > 0 { return @frames.sound_spare() is not none }
  @budget_left() > 0 and @frames.has_faulty_spare()
}

// How far a rescue has looked through each set of frames. Its steps add to none of them, so it
// never has to look back.
data Search { urgent: Int = 0, at_risk: Int = 0, faulty: Int = 0 }

fn Layer.next_to_rescue(self, edit search: Search) -> Frame {
  n = next_in(@urgent, edit search.urgent)
    else next_in(@frames.at_risk, edit search.at_risk)
    else next_in(@frames.faulty, edit search.faulty)
    else never
  Frame(u32(n))
}

fn next_in(set: BitSet, edit from: Int) -> Size? {
  found = set.first_from(from)
  from = found else Int.max_value()
  found
}

// The claims above are written in terms of these definitions, which are never compiled.

pub spec fn Layer.is_at_risk(self, page: Page) -> Bool {
  @frame_of(page) is some(frame) and not @frames.is_sound(frame)
}

spec fn Layer.is_described_by(self, risk: PageAtRisk) -> Bool {
  @frame_of(risk.page) == risk.frame
    and risk.has_clean_copy == (@clean_copy(risk.page) is not none)
    and every task: Task { risk.owners.has(task) == @owns(task, risk.page) }
}

spec fn Layer.is_rescued_before(self, frame: Frame, other: Frame) -> Bool {
  if @stake(frame) == @stake(other) {
    Int(frame) < Int(other)
  } else {
    @stake(frame) is :only_copy or @stake(other) is :nothing
  }
}
