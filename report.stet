// Works out what an error report shows, and evacuates the frames that it endangers.

part of retire

// Acts on one error report.
pub fn Layer.report(edit self, report: Report) -> Outcome fails OutsideMemory uses Memory {
  claim fails == not (0 <= report.address < @geometry.total_bytes())
  claim if fails { identical(self, old self) }

  // What it finds.
  claim if succeeds {
    @diagnoses_by_history(old self, @geometry.frame_of(report.address), report.at, result)
  }

  claim if succeeds { (old self).has_evidence_for(result) }
  claim if succeeds { @marks_just_endangered(old self, result) }

  // What it retires.
  claim if report.severity is :corrected { @is_within_budget(old self) }
  claim if succeeds {
    @retires_only_endangered(old self, @geometry.frame_of(report.address), result)
  }

  claim if succeeds { @deals_with_all_endangered(result) }
  claim if succeeds {
    @spends_budget_by_urgency(old self, @geometry.frame_of(report.address), result)
  }

  claim if succeeds { @spends_budget_on_pages_first(old self, result) }
  claim if succeeds and report.severity is :uncorrectable {
    @has_written_off(old self, @geometry.frame_of(report.address))
  }

  // What happens to pages. A damaged one with a clean copy is reloaded at once, unless the store
  // refuses or there isn't one free frame, even among those that are held back.
  claim @keeps_owners_and_copies(old self) and @retires_emptied_frames(old self)
  claim if succeeds { @moves_readable_pages_intact(old self, result) }
  claim if @frames.has_sound_spare() { @new_frames_are_sound(old self) }
  claim @waits_only_for_store(old self) or every each: Frame { not (old @frames).is_free(each) }

  // The outcome names all that happened, each thing once, and nothing else.
  claim if succeeds {
    result.cell == @geometry.decode(report.address) and result.severity == report.severity
  }

  claim if succeeds {
    @lists_just_what_happened(old self, result.actions(), no_actions())
  }

  claim if succeeds {
    @lists_owners(result.lost) and @lists_pages_left_at_risk(result)
  }

  Report { address, severity, at } = report
  cell = @geometry.decode(address) else fail OutsideMemory { address }
  frame = @geometry.frame_of(address)
  diagnosis = @diagnose(cell, frame, at)

  // Most reports need nothing done.
  if severity is :corrected and diagnosis is :isolated | :known_line {
    return Outcome { cell, severity, diagnosis }
  }

  // These are marked before anything is loaded or moved, so that pages go to other frames.
  endangered = @endangered_by(diagnosis, cell, frame)
  @mark(endangered, if diagnosis is :cell { :bad_cell } else { :on_condemned_line })
  if diagnosis is :line(line) { @history.condemn(line) }
  spec marked = self

  var done = no_actions()
  @respond(frame, severity, endangered, edit done)
  outcome = Outcome.of(cell, severity, diagnosis, done, at_risk: @pages_in(endangered))
  proof response_is_by_urgency(old self, marked, self, frame, endangered, outcome)
  outcome
}

inline fn Layer.diagnose(edit self, cell: Cell, frame: Frame, at: Duration) -> Diagnosis {
  proved require Int(frame) < @frames.count() and @geometry.holds(frame, cell)

  // A failing line reports without end, and would push everything else out of the history.
  if @frames.health(frame) is :on_condemned_line { :known_line } else { @history.record(cell, at) }
}

// Returns the frames that hold the bad cell or part of the failing line.
inline fn Layer.endangered_by(self, diagnosis: Diagnosis, cell: Cell, frame: Frame) -> List<Frame> {
  proved require Int(frame) < @frames.count() and @geometry.holds(frame, cell)
  proved require if diagnosis is :line(line) { line.has(cell) }

  claim every each: Frame { result.has(each) == @is_endangered(each, cell, diagnosis) }
  claim result.is_empty() or result.has(frame)

  match diagnosis {
    :isolated | :known_line => List<Frame>()
    :cell => [frame]
    :line(line) => @geometry.frames_on(line)
  }
}

// Records a fault in each of these frames.
fn Layer.mark(edit self, endangered: [Frame], health: Health) {
  proved require health is not :sound and every frame in endangered { Int(frame) < @frames.count() }

  claim @has_marked(old self, endangered, health)

  for i, frame in endangered {
    invariant @has_marked(old self, endangered[..i], health)
    invariant every n: Int {
      if @pages.urgent.has(n) { 0 <= n < @frames.count() }
    }

    invariant every each: Frame {
      @pages.urgent.has(Int(each))
        == (not @frames.is_sound(each) and (old self).holds_only_copy(each))
    }

    if @frames.holder(frame) is some(page) { @pages.note_at_risk(page) }
    @frames.mark(frame, health)
  }
}

// Writes off the reported frame if it's unreadable, and then evacuates the endangered ones.
inline fn Layer.respond(
  edit self,
  reported: Frame,
  severity: Severity,
  endangered: [Frame],
  edit done: Actions,
) {
  proved require done == no_actions() and Int(reported) < @frames.count()
  proved require (endangered.is_empty() or endangered.has(reported)) and @are_faulty(endangered)

  spec unreadable = unreadable_frame(severity, reported)

  claim @empties_frames_as_listed(old self, done, old done) and @retires_emptied_frames(old self)
  claim @waits_only_for_store(old self) or (old @frames).free_count() == 0
  claim @copies_what_it_can(old self, done, old done, unreadable)
  claim every move in done.moved { unreadable != move.from and @frames.is_sound(move.to) }
  claim if @frames.has_sound_spare() {
    @leaves_faulty_frames_alone(old self) and @new_frames_are_sound(old self)
  }

  claim every frame in done.retired { endangered.has(frame) or unreadable == frame }
  claim every frame in endangered { @is_dealt_with(frame) }
  claim @retires_in_order(old self, endangered, reported, unreadable)
  claim if unreadable is none {
    @is_within_budget(old self)
  } else {
    @has_written_off(old self, reported)
  }

  if severity is :uncorrectable and not @frames.is_retired(reported) {
    @write_off(reported, edit done)
  }

  if endangered.is_empty() { return }

  spec between = self
  spec so_far = done
  @evacuate(reported, endangered, edit done)
  prove disturbs_no_page_twice(old self, between, self)
  proof report_steps_add_up(old self, between, self, old done, so_far, done)
  prove if @frames.has_sound_spare() { between.leaves_faulty_frames_alone(old self) }
  prove @lists_real_moves(between, done.moved, [])
}

// Retires as many endangered frames as the budget covers, starting where the most is at stake.
fn Layer.evacuate(edit self, reported: Frame, endangered: [Frame], edit done: Actions) {
  proved require endangered.has(reported) and @are_faulty(endangered)

  claim @empties_frames_as_listed(old self, done, old done) and @retires_emptied_frames(old self)
  claim @moves_to_sound_frames(old self)
  claim @is_within_budget(old self) and @retired_only(old self, endangered)
  claim @waits_only_for_store(old self)
  claim @copies_what_it_can(old self, done, old done, none)
  claim every frame in endangered { @is_dealt_with(frame) }
  claim @retires_in_order(old self, endangered, reported, none)
  claim @leaves_faulty_frames_alone(old self)

  for rank, turn in Turn.all {
    invariant @are_faulty(endangered)
    invariant every each in endangered {
      Int(@turn(each, reported)) >= rank or @is_dealt_with(each)
    }

    for i, frame in endangered {
      invariant every k, each in endangered {
        Int(@turn(each, reported)) >= (if k < i { rank + 1 } else { rank }) or @is_dealt_with(each)
      }

      invariant @empties_frames_as_listed(old self, done, old done)
        and @retires_emptied_frames(old self)

      invariant @moves_to_sound_frames(old self)
      invariant @is_within_budget(old self) and @retired_only(old self, endangered)
      invariant @waits_only_for_store(old self)
      invariant @retires_in_order(old self, endangered, reported, none)
      invariant @leaves_faulty_frames_alone(old self) and @are_faulty(endangered)
      invariant @copies_what_it_can(old self, done, old done, none)

      if @frames.budget_left() == 0 { break }
      if turn is :reported_page | :reported_free_frame and frame != reported { continue }
      if @turn(frame, reported) == turn {
        spec between = self
        spec so_far = done
        @vacate(frame, edit done)
        proof {
          sound_moves_add_up(old self, between, self)
          report_steps_add_up(old self, between, self, old done, so_far, done)
        }
      }
    }
  }
}

// The order in which endangered frames get the budget. Every page comes before any free frame.
type Turn = reported_page | only_copy | clean_page | reported_free_frame | free_frame

fn Layer.turn(self, frame: Frame, reported: Frame) -> Turn {
  proved require Int(frame) < @frames.count()

  match @stake(frame) {
    :nothing => if frame == reported { :reported_free_frame } else { :free_frame }
    _ if frame == reported => :reported_page
    :only_copy => :only_copy
    :clean_page => :clean_page
  }
}

fn Layer.pages_in(self, frames: [Frame]) -> List<Page> {
  proved require @are_faulty(frames)

  claim every page: Page {
    result.has(page) == (@frame_of(page) is some(frame) and frames.has(frame))
  }

  frames.filter_map(frame => @frames.holder(frame))
}

// Keeps pages from being moved into a frame whose uncorrectable error is about to be reported.
//
// That error may be one flip, and not a bad cell. Marking it as one is safe because its report,
// which the caller has to hand over, retires the frame whatever the budget. So the mark keeps no
// usable frame out of service. Nor does it change a diagnosis, which only looks for condemned
// lines.
internal fn Layer.avoid(edit self, frame: Frame) {
  require Int(frame) < @geometry.frame_count()

  claim @has_marked(old self, [frame], :bad_cell)

  @mark([frame], :bad_cell)
}
