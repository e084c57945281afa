// Works out what an error report shows, and clears the frames that it endangers.

part of retire

// Acts on one error report.
pub fn Layer.report(edit self, report: Report) -> Outcome fails OutsideMemory uses Memory {
  claim fails == not (0 <= report.address < @geometry.total_bytes())
  claim @keeps_owners_and_copies(old self) and @retires_emptied_frames(old self)

  // The outcome names all that happened, each thing once, and nothing else.
  claim if succeeds {
    result.cell == @geometry.decode(report.address) and result.severity == report.severity
  }

  claim if succeeds {
    @lists_just_what_happened(old self, result.actions(), no_actions())
  }

  claim if succeeds { @lists_owners(result.lost) }
  claim if fails { identical(self, old self) }

  // The history decides, unless the frame is on a line that was condemned earlier.
  claim if succeeds {
    if (old @frames).is_on_condemned_line(@geometry.frame_of(report.address)) {
      result.diagnosis is :known_line and identical(@history, old @history)
    } else {
      result.diagnosis == (old @history).diagnosis(result.cell, report.at)
        and @history.has_recorded(old @history, result.cell, report.at)
    }
  }

  claim if succeeds {
    every line: Line {
      @history.is_condemned(line)
        == ((old @history).is_condemned(line) or result.diagnosis == :line(line))
    }
  }

  // A line is only condemned if a different cell on it was reported earlier, and neither cell is on
  // a line that's already condemned.
  claim if succeeds and result.diagnosis is :line(line) {
    (old @history).has_other_evidence(line, result.cell)
      and not (old @history).is_on_condemned_line(result.cell)
  }

  claim if report.severity is :corrected { @is_within_budget(old self) }

  // Unless a line is condemned, no frame is retired but the one that had the error.
  claim if succeeds and result.diagnosis is not :line(_) {
    @retired_only(old self, [@geometry.frame_of(report.address)])
  }

  // A frame is only retired if it's endangered, or if it's the one with an uncorrectable error.
  claim if succeeds {
    every each in result.retired {
      @is_endangered(each, result) or @is_reported_unreadable(each, result)
    }
  }

  // Every endangered frame is retired, unless the budget is spent or its page has nowhere to go.
  claim if succeeds {
    every each: Frame {
      if @is_endangered(each, result) { @is_dealt_with(each) }
    }
  }

  // The pages that are left in such frames are the ones that are listed as at risk.
  claim if succeeds {
    every page: Page {
      result.at_risk.has(page) == (@frame_of(page) is some(own) and @is_endangered(own, result))
    }
  }

  // Apart from an unreadable frame, which always goes, a short budget is spent in order of urgency.
  claim if succeeds and @frames.has_sound_spare() {
    every kept: Frame {
      if @is_endangered(kept, result) and not @is_retired(kept) {
        every gone in result.retired {
          @is_reported_unreadable(gone, result)
            or (old self).goes_first(gone, kept, @geometry.frame_of(report.address))
        }
      }
    }
  }

  // No page stays at risk, with somewhere to go, because the budget was spent on an empty frame.
  claim if succeeds and @frames.has_sound_spare() and not result.at_risk.is_empty() {
    every gone in result.retired {
      not (old @frames).is_free(gone) or @is_reported_unreadable(gone, result)
    }
  }

  // Frames only stop being sound by being endangered, so the layer can't run out of them otherwise.
  claim if succeeds {
    every each: Frame {
      @frames.is_sound(each) == ((old @frames).is_sound(each) and not @is_endangered(each, result))
        and @frames.is_on_condemned_line(each)
          == ((old @frames).is_on_condemned_line(each)
            or (result.diagnosis is :line(_) and @is_endangered(each, result)))
    }
  }

  // After an uncorrectable error the frame is gone, and its page is lost exactly if it had no clean
  // copy.
  claim if succeeds and report.severity is :uncorrectable {
    @is_retired(@geometry.frame_of(report.address)) and every page: Page {
      if (old self).frame_of(page) == @geometry.frame_of(report.address) {
        @is_lost(page) == ((old self).clean_copy(page) is none)
      }
    }
  }

  // A page that leaves its frame is moved intact, unless the memory said that the frame is
  // unreadable. So nothing else can lose it, or harm its owners.
  claim if succeeds { were_copied(result.moved, []) }
  claim if succeeds {
    every page: Page {
      if (old self).frame_of(page) is some(from) and @is_retired(from) {
        is_listed_as_moved(result.moved, page)
          or @is_reported_unreadable(from, result)
          or Memory.transfer(from) returned false
      }
    }
  }

  claim if succeeds {
    every move in result.moved {
      not @is_reported_unreadable(move.from, result) and @frames.is_sound(move.to)
    }
  }

  // A page is only reloaded into a frame with a known fault if no other is free.
  claim if @frames.has_sound_spare() { @new_frames_are_sound(old self) }

  // A damaged page with a clean copy is reloaded at once, unless the store refuses or there isn't
  // one free frame, even among those that are held back.
  claim @waits_only_for_store(old self) or every each: Frame { not (old @frames).is_free(each) }

  Report { address, severity, at } = report
  cell = @geometry.decode(address) else fail OutsideMemory { address }
  frame = @geometry.frame_of(address)

  // A failing line reports without end, and would push everything else out of the history.
  diagnosis = if @frames.health(frame) is :on_condemned_line {
    :known_line
  } else {
    @history.record(cell, at)
  }

  // Most reports need nothing done.
  if severity is :corrected and diagnosis is :isolated | :known_line {
    return Outcome { cell, severity, diagnosis }
  }

  // These are marked before anything is loaded or moved, so that pages go to other frames.
  endangered = match diagnosis {
    :isolated | :known_line => List<Frame>()
    :cell => [frame]
    :line(line) => @geometry.frames_on(line)
  }

  spec found = Outcome { cell, severity, diagnosis }
  prove every each: Frame { endangered.has(each) == @is_endangered(each, found) }
  @mark(endangered, if diagnosis is :cell { :bad_cell } else { :on_condemned_line })
  if diagnosis is :line(line) { @history.condemn(line) }

  var done = no_actions()
  prove endangered.is_empty() or endangered.has(frame)
  prove every each: Frame {
    @is_reported_unreadable(each, found) == (severity is :uncorrectable and each == frame)
  }

  prove every each in endangered { @stake(each) == (old self).stake(each) }
  @respond(frame, severity, endangered, edit done)
  prove @lists_retired(old self, done.retired, [])
  outcome = Outcome.of(cell, severity, diagnosis, done, at_risk: @pages_in(endangered))
  prove every each: Frame { endangered.has(each) == @is_endangered(each, outcome) }
  prove every each: Frame {
    @is_reported_unreadable(each, outcome) == (severity is :uncorrectable and each == frame)
  }

  prove @geometry.frame_of(address) == frame
  prove @retires_in_order(old self, endangered, frame, unreadable_frame(severity, frame))
  prove every gone in outcome.retired { @is_retired(gone) and not (old self).is_retired(gone) }
  prove every gone in outcome.retired { endangered.is_empty() or endangered.has(gone) }
  prove if @frames.has_sound_spare() and not outcome.at_risk.is_empty() {
    @frame_of(outcome.at_risk[0]) is some(kept)
      and endangered.has(kept)
      and not @is_retired(kept)
      and (old self).stake(kept) is not :nothing
  }

  outcome
}

// Keeps pages from being moved into a frame whose uncorrectable error is about to be reported.
//
// That error may be one flip, and not a bad cell. Marking it as one is safe because its report,
// which the caller has to hand over, retires the frame whatever the budget. So the mark keeps no
// usable frame out of service. Nor does it change a diagnosis, which only looks for condemned
// lines.
internal fn Layer.avoid(edit self, frame: Frame) {
  require Int(frame) < @geometry.frame_count()

  claim @has_marked(old self, [frame], :bad_cell)

  @mark([frame], :bad_cell)
}

// Records a fault in each of these frames.
fn Layer.mark(edit self, endangered: [Frame], health: Health) {
  proved require health is not :sound and every frame in endangered { Int(frame) < @frames.count() }

  claim @has_marked(old self, endangered, health)

  for i, frame in endangered {
    invariant @has_marked(old self, endangered[..i], health)
    invariant every n: Int {
      if @pages.urgent.has(n) { 0 <= n < @frames.count() }
    }

    invariant every each: Frame {
      @pages.urgent.has(Int(each))
        == (not @frames.is_sound(each) and (old self).holds_only_copy(each))
    }

    if @frames.holder(frame) is some(page) { @pages.note_faulty_frame(page) }
    @frames.mark(frame, health)
  }
}

fn Layer.pages_in(self, frames: [Frame]) -> List<Page> {
  proved require @are_faulty(frames)

  claim every page: Page {
    result.has(page) == (@frame_of(page) is some(frame) and frames.has(frame))
  }

  frames.filter_map(frame => @frames.holder(frame))
}

// Writes off the reported frame if it's unreadable, and then clears the endangered ones.
inline fn Layer.respond(
  edit self,
  reported: Frame,
  severity: Severity,
  endangered: [Frame],
  edit done: Actions,
) {
  proved require done == no_actions() and Int(reported) < @frames.count()
  proved require (endangered.is_empty() or endangered.has(reported)) and @are_faulty(endangered)

  spec unreadable = unreadable_frame(severity, reported)

  claim @empties_frames_as_listed(old self, done, old done) and @retires_emptied_frames(old self)
  claim @waits_only_for_store(old self) or (old @frames).free_count() == 0
  claim @copies_what_it_can(old self, done, old done, unreadable)
  claim every move in done.moved { unreadable != move.from and @frames.is_sound(move.to) }
  claim if @frames.has_sound_spare() {
    @leaves_faulty_frames_alone(old self) and @new_frames_are_sound(old self)
  }

  claim every frame in done.retired { endangered.has(frame) or unreadable == frame }
  claim every frame in endangered { @is_dealt_with(frame) }
  claim @retires_in_order(old self, endangered, reported, unreadable)
  claim if unreadable is none {
    @is_within_budget(old self)
  } else {
    @has_written_off(old self, reported)
  }

  if severity is :uncorrectable and not @frames.is_retired(reported) {
    @write_off(reported, edit done)
  }

  if endangered.is_empty() { return }

  spec between = self
  spec so_far = done
  @evacuate(reported, endangered, edit done)
  prove disturbs_no_page_twice(old self, between, self)
  proof report_steps_add_up(old self, between, self, old done, so_far, done)
  prove if @frames.has_sound_spare() { between.leaves_faulty_frames_alone(old self) }
  prove @lists_real_moves(between, done.moved, [])
  prove every move in done.moved {
    not between.is_retired(move.from) and @frames.is_sound(move.to)
  }

  prove @retired_only(old self, endangered)
}

// Retires as many endangered frames as the budget covers, starting where the most is at stake.
fn Layer.evacuate(edit self, reported: Frame, endangered: [Frame], edit done: Actions) {
  proved require endangered.has(reported) and @are_faulty(endangered)

  claim @empties_frames_as_listed(old self, done, old done) and @retires_emptied_frames(old self)

  claim @moves_to_sound_frames(old self)
  claim @is_within_budget(old self) and @retired_only(old self, endangered)
  claim @waits_only_for_store(old self)
  claim @copies_what_it_can(old self, done, old done, none)
  claim every frame in endangered { @is_dealt_with(frame) }
  claim @retires_in_order(old self, endangered, reported, none)
  claim @leaves_faulty_frames_alone(old self)

  for rank, turn in Turn.all {
    invariant @are_faulty(endangered)
    invariant every each in endangered {
      Int(@turn(each, reported)) >= rank or @is_dealt_with(each)
    }

    for i, frame in endangered {
      invariant every k, each in endangered {
        Int(@turn(each, reported)) >= (if k < i { rank + 1 } else { rank }) or @is_dealt_with(each)
      }

      invariant @empties_frames_as_listed(old self, done, old done)
        and @retires_emptied_frames(old self)

      invariant @moves_to_sound_frames(old self)
      invariant @is_within_budget(old self) and @retired_only(old self, endangered)
      invariant @waits_only_for_store(old self)
      invariant @retires_in_order(old self, endangered, reported, none)
      invariant @leaves_faulty_frames_alone(old self) and @are_faulty(endangered)
      invariant @copies_what_it_can(old self, done, old done, none)

      if @frames.budget_left() == 0 { break }
      if turn is :reported_page | :reported_free_frame and frame != reported { continue }
      if @turn(frame, reported) == turn {
        spec between = self
        spec so_far = done
        @vacate(frame, edit done)
        proof {
          sound_moves_add_up(old self, between, self)
          report_steps_add_up(old self, between, self, old done, so_far, done)
        }
      }
    }
  }
}

// The order in which endangered frames get the budget. Every page comes before any free frame.
type Turn = reported_page | only_copy | clean_page | reported_free_frame | free_frame

fn Layer.turn(self, frame: Frame, reported: Frame) -> Turn {
  proved require Int(frame) < @frames.count()

  match @stake(frame) {
    :nothing => if frame == reported { :reported_free_frame } else { :free_frame }
    _ if frame == reported => :reported_page
    :only_copy => :only_copy
    :clean_page => :clean_page
  }
}
