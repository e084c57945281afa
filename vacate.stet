// Empties one frame. Reports and rescues are both made of these steps.

part of retire

// What an uncorrectable error in a frame would destroy.
type Stake = only_copy | clean_page | nothing

fn Layer.stake(self, frame: Frame) -> Stake {
  proved require Int(frame) < @frames.count()

  claim every page: Page {
    if @frame_of(page) == frame {
      result == if @clean_copy(page) is none { :only_copy } else { :clean_page }
    }
  }

  claim if @frames.is_free(frame) { result == :nothing }

  page = @frames.holder(frame) else return :nothing
  if @pages.place(page) is :in_frame(_, some(_)) { :clean_page } else { :only_copy }
}

// Moves a frame's page, and retires the frame or frees it if the budget is spent. It does nothing
// if the page has no sound frame to go to.
fn Layer.vacate(edit self, frame: Frame, edit done: Actions) {
  proved require @are_faulty([frame])

  claim if old @budget_left() > 0 {
    @retires_emptied_frames(old self)
      and @leaves_faulty_frames_alone(old self)
      and @is_within_budget(old self)
  }

  claim @empties_frames_as_listed(old self, done, old done) and @moves_to_sound_frames(old self)
  claim @retired_only(old self, [frame]) and @vacates_only(old self, frame)
  claim @keeps_budget_and_room(old self) and @harms_only_unreadable(old self, done)
  claim if (old self).can_vacate(frame) { @has_vacated_and_listed(old self, frame, done, old done) }
  claim @waits_only_for_store(old self)
  claim @is_dealt_with(frame) and @retired_count() >= old @retired_count()
  claim @copies_what_it_can(old self, done, old done, none)

  if @frames.is_retired(frame) { return }

  if @frames.holder(frame) is some(page) {
    to = @frames.sound_spare() else return

    // The move reads the whole page, and may be the first to find that it's already damaged.
    if not @contents.transfer(frame, to) {
      @write_off(frame, edit done)
      return
    }

    :in_frame(_, clean_copy) = @pages.place(page) else never
    @frames.take_sound_spare(page)
    @pages.change_place(page, from: :in_frame(frame, clean_copy), to: :in_frame(to, clean_copy))
    if @frames.budget_left() == 0 { @frames.release(frame) }
    done.moved.push(Move { page, from: frame, to })
  }

  if @frames.budget_left() > 0 {
    @frames.retire(frame)
    done.retired.push(frame)
  }
}

// Retires a frame whose contents can't be read, whatever the budget, and reloads or loses its page.
fn Layer.write_off(edit self, frame: Frame, edit done: Actions) {
  proved require Int(frame) < @frames.count() and not @is_retired(frame)

  claim @empties_frames_as_listed(old self, done, old done) and @retires_emptied_frames(old self)
  claim @has_written_off(old self, frame) and @retired_only(old self, [frame])
  claim @changes_only(old self, (old @frames).holder(frame))
  claim @retired_count() == old @retired_count() + 1 and done.moved == old done.moved
  claim done.retired == old done.retired + [frame]
  claim pages_listed(done) == pages_listed(old done) + Int(not (old @frames).is_free(frame))
  claim if (old @frames).has_sound_spare() {
    @new_frames_are_sound(old self) and @leaves_faulty_frames_alone(old self)
  } else {
    not @frames.has_sound_spare()
  }

  claim @waits_only_for_store(old self) or (old @frames).free_count() == 0

  holder = @frames.holder(frame)
  @frames.retire(frame)
  done.retired.push(frame)

  page = holder else return
  :in_frame(_, some(source)) = @pages.place(page) else {
    @pages.change_place(page, from: :in_frame(frame, none), to: :lost)
    done.lost.push(Loss { page, owners: @pages.owners(page).list() })
    return
  }

  @pages.change_place(page, from: :in_frame(frame, source), to: :waiting(source))
  to = @load(page, source, from: :waiting(source)) catch _ {
    done.waiting.push(page)
    return
  }

  done.reloaded.push(Move { page, from: frame, to })
}
