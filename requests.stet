// The calls by which tasks get, use and give up their pages.

part of retire

// Gives a task a page, which starts as zeros or as the store's copy of that page.
pub fn Layer.map(edit self, task: Task, page: Page, source: Source = :zeros) fails Fault
    uses Memory {
  claim if Int(page) >= old @pages.count() {
    fails :no_such_page
  } else if (old self).is_mapped(page) {
    fails :page_in_use
  } else if (old self).available_frames() <= 0 {
    fails :out_of_memory
  } else if source is :stored and Memory.load(page) returned false {
    fails :load_failed
  } else {
    succeeds
  }

  claim if succeeds {
    @frame_of(page) is not none
      and @clean_copy(page) == source
      and @has_stored_copy(page) == (source is :stored)
      and every each: Task { @owns(each, page) == (each == task) }
  }

  claim @changes_only(old self, if succeeds { page } else { none })
  claim if (old @frames).has_sound_spare() { @new_frames_are_sound(old self) }

  claim if succeeds { @latest.get(page) == (old self).data_from(source, page) }
  claim every other: Page {
    if (old self).is_mapped(other) { @latest.get(other) == (old @latest).get(other) }
  }

  if Int(page) >= @pages.count() { fail :no_such_page }
  if @pages.place(page) is not :unmapped { fail :page_in_use }
  if @available_frames() == 0 { fail :out_of_memory }

  @latest = proof_only(@latest.with_entry(page, @data_from(source, page)))
  _ = @load(page, source, from: :unmapped)
  @pages.owners(page).add(task)
}

// Starts a lost page again, as zeros or as its own copy in the store. It stays lost to any other
// owners, who would otherwise read old data with no warning.
pub fn Layer.restart(edit self, task: Task, page: Page, source: Source) fails Fault uses Memory {
  claim if not (old self).owns(task, page) {
    fails :not_owner
  } else if not (old self).is_lost(page) {
    fails :not_lost
  } else if (old self).available_frames() <= 0 {
    fails :out_of_memory
  } else if source is :stored and not (old self).has_stored_copy(page) {
    fails :load_failed
  } else if source is :stored and Memory.load(page) returned false {
    fails :load_failed
  } else {
    succeeds
  }

  claim if succeeds {
    @can_use(task, page) and @frame_of(page) is not none and @clean_copy(page) == source
  }

  claim @changes_only(old self, if succeeds { page } else { none })
    and @has_same_owners(old self, page)
  claim if fails { @frames.is_same_as(old @frames) }
  claim if (old @frames).has_sound_spare() { @new_frames_are_sound(old self) }

  // It uses up one available frame, and leaves those that are held back or that waiting pages need.
  claim @available_frames() == old @available_frames() - Int(succeeds)
  claim if succeeds {
    @frames.free_count() >= @budget_left() + @pages.waiting_count
  }

  // No other task can read what the page went back to.
  claim every other: Task {
    if other != task and (old self).is_lost_to(other, page) { @is_lost_to(other, page) }
  }

  claim if succeeds { @latest.get(page) == (old self).data_from(source, page) }
  claim every other: Page {
    if not (old self).is_lost(other) { @latest.get(other) == (old @latest).get(other) }
  }

  if not @owns(task, page) { fail :not_owner }
  if @pages.place(page) is not :lost { fail :not_lost }
  if @available_frames() == 0 { fail :out_of_memory }
  if source is :stored and not @pages.stored.has(Int(page)) { fail :load_failed }

  @latest = proof_only(@latest.with_entry(page, @data_from(source, page)))
  _ = @load(page, source, from: :lost)
  @pages.owners(page).cut_off_all_but(task)
}

// Makes another task an owner of one of this task's pages.
pub fn Layer.share(edit self, task: Task, page: Page, other: Task) fails Fault {
  claim if not (old self).owns(task, page) {
    fails :not_owner
  } else if (old self).is_lost_to(task, page) or (old self).is_lost_to(other, page) {
    fails :lost
  } else {
    succeeds and @place(page) == (old self).place(page) and every each: Task {
      @owns(each, page) == (each == other or (old self).owns(each, page))
    }
  }

  claim @changes_only(old self, if succeeds { page } else { none })

  @check_access(task, page)
  if @pages.place(page) is :lost or @pages.owners(page).is_cut_off(other) { fail :lost }
  @pages.owners(page).add(other)
}

// Gives up a task's share of a page. When the last owner does, its frame and its number are free.
// If only owners that are cut off are left, just its frame is, and the page is lost again.
pub fn Layer.unmap(edit self, task: Task, page: Page) fails Fault {
  claim if (old self).owns(task, page) {
    succeeds and @is_given_up(old self, task, page)
  } else {
    fails :not_owner
  }

  claim @changes_only(old self, if succeeds { page } else { none })

  if not @owns(task, page) { fail :not_owner }
  @disown(task, page)
}

// Unmaps all of a task's pages. It looks through the whole page table.
pub fn Layer.end_task(edit self, task: Task) {
  claim every page: Page {
    if (old self).owns(task, page) {
      @is_given_up(old self, task, page)
    } else {
      @is_unchanged(old self, page)
    }
  }

  for n in 0..@pages.count() {
    // The prover can find this by itself, but takes minutes to.
    invariant every page: Page {
      if Int(page) < n and (old self).owns(task, page) {
        @is_given_up(old self, task, page)
      } else {
        @is_unchanged(old self, page)
      }
    }

    if @pages.entries[n].owners.has(task) { @disown(task, Page(u32(n))) }
  }
}

// Returns the frame for one read or write, as a processor's address translation would. Don't keep
// it, since the page may be moved, and the layer has to know of every write.
pub inline fn Layer.touch(edit self, task: Task, page: Page, access: Access) -> Frame fails Fault
    uses Memory {
  claim if succeeds {
    @owns(task, page) and @frame_of(page) == result and not @is_retired(result)
  }

  claim @clean_copy(page)
    == if succeeds and access is :write { none } else { (old self).clean_copy(page) }
  claim @changes_only(old self, if succeeds { page } else { none })
    and @has_same_owners(old self, page)
  claim (fails :not_owner) == not (old self).owns(task, page)
  claim if (old @frames).has_sound_spare() { @new_frames_are_sound(old self) }

  // The frame has the page's latest data, which only a write changes.
  claim if succeeds { @latest.get(page) == @contents.in_frame(result) }
  claim every each: Page {
    (succeeds and access is :write and each == page) or @latest.get(each) == (old @latest).get(each)
  }

  // A task may write just part of the page, so the rest has to be there first.
  claim if succeeds and access is :write { Contents.note_write(frame: result) called }
  claim before Contents.note_write(contents, frame) {
    (old @latest).get(page) == contents.in_frame(frame)
  }

  // Every owner that has lost the page faults, and no other does while it's in a frame.
  claim if (old self).is_lost_to(task, page) { fails :lost and @is_lost_to(task, page) }
  claim if (old self).can_use(task, page) and (old self).frame_of(page) is some(frame) {
    succeeds and result == frame
  }

  // A page that's waiting is reloaded unless the store refuses or there isn't one free frame, even
  // among those that are held back.
  claim if (old self).can_use(task, page) and (old self).is_waiting(page) {
    if (old @frames).free_count() == 0 {
      fails :out_of_memory
    } else if (old self).was_refused_by_store(page) {
      fails :load_failed
    } else {
      succeeds
    }
  }

  @check_access(task, page)
  frame = match @pages.place(page) {
    :in_frame(frame, _) => frame
    :waiting(source) => @load(page, source, from: :waiting(source))
    :lost => fail :lost
    :unmapped => never
  }

  if access is :write {
    if @pages.place(page) is :in_frame(_, some(source)) {
      @pages.change_place(page, from: :in_frame(frame, source), to: :in_frame(frame, none))
      if @frames.at_risk.has(Int(frame)) { @pages.note_at_risk(page) }
    }

    @contents.note_write(frame)
    @latest = proof_only(@latest.with_entry(page, @contents.in_frame(frame)))
  }

  frame
}

// Writes a page to the store, so that it has a clean copy until it's next written.
pub fn Layer.save(edit self, task: Task, page: Page) fails Fault uses Memory {
  // The page only gains a clean copy if the store took it, from the page's own frame.
  claim if succeeds {
    @can_use(task, page)
      and @clean_copy(page) == :stored
      and ((old self).clean_copy(page) == :stored
        or (@frame_of(page) is some(own) and Memory.save(page, own) returned true))
  } else {
    @clean_copy(page) == (old self).clean_copy(page)
  }

  claim if (old self).can_use(task, page) and (old self).frame_of(page) is some(own) {
    @frame_of(page) == own and (succeeds or Memory.save(page, own) returned false)
  }

  claim @has_stored_copy(page) == (succeeds or (old self).has_stored_copy(page))
  claim before Memory.save(saved, _) { saved == page and (old self).can_use(task, page) }
  claim @changes_only(old self, if (old self).owns(task, page) { page } else { none })
    and @has_same_owners(old self, page)
  claim @is_lost(page) == (old self).is_lost(page)
  claim if (old @frames).has_sound_spare() { @new_frames_are_sound(old self) }

  frame = @touch(task, page, :read)
  :in_frame(_, clean_copy) = @pages.place(page) else never
  if clean_copy is some(:stored) { return }
  if not @contents.save(page, frame) { fail :save_failed }
  @pages.change_place(page, from: :in_frame(frame, clean_copy), to: :in_frame(frame, :stored))
}

// Refuses a task that doesn't own the page, or that another owner's restart has cut off from it.
inline fn Layer.check_access(self, task: Task, page: Page) fails Fault {
  if Int(page) < @pages.count() and @pages.owners(page).is_current(task) { return }
  fail if @owns(task, page) { Fault.lost } else { Fault.not_owner }
}

// Puts a page that has no frame in a new one, filled from `source`, which is then its clean copy.
inline fn Layer.load(edit self, page: Page, source: Source, from: Place) -> Frame fails Fault {
  proved require Int(page) < @pages.count() and @frame_of(page) is none and @place(page) == from
  proved require @latest.get(page) == @data_from(source, page)
  proved require @is_waiting(page) or @available_frames() > 0

  frame = @frames.allocate(page) else fail :out_of_memory
  match source {
    :zeros => @contents.clear(frame)
    :stored => if not @contents.load(page, frame) {
      @frames.release(frame)
      fail :load_failed
    }
  }

  @pages.change_place(page, from, to: :in_frame(frame, source))
  frame
}

fn Layer.disown(edit self, task: Task, page: Page) {
  proved require @owns(task, page)

  claim @is_given_up(old self, task, page) and @changes_only(old self, page)

  @pages.owners(page).remove(task)
  if @pages.owners(page).has_any_current() { return }

  from = @pages.place(page)
  if from is :in_frame(frame, _) { @frames.release(frame) }
  if @pages.owners(page).is_empty() {
    @pages.change_place(page, from, to: :unmapped)

    // This frees the list that a shared page's owners were in.
    @pages.owners(page) = Owners()
  } else {
    @pages.change_place(page, from, to: :lost)
  }
}
