// A memory layer that recognizes failing rows and columns from error reports, moves endangered
// pages and confines unrecoverable damage to the tasks that own it.

pub module

// These computers can't be restarted, so each index, sum and `never` here and in what this imports
// is proved. `must not panic` would ask the same of the caller's Memory.
must only panic explicitly

part rescue, proofs/steps

import bitset { BitSet }
import ./contents { Contents, Data }
import ./frames { Frames, Health }
import ./geometry { Cell, Frame, Geometry, Line }
import ./history { History }
import ./memory { Memory, Page, Report, Severity }
import ./outcome { Actions, Loss, Move, Outcome, Rescue }
import ./owners { Owners }

pub type Window = history.Window

pub type Threshold = history.Threshold

pub type Task = owners.Task
pub type Thresholds = history.Thresholds

// Where a page's contents can be had from, other than its frame.
pub type Source = zeros | stored
pub type Access = read | write

pub type BadSetting = budget | page_count

BadSetting is Shown {
  fn text(self) -> Text {
    match self {
      :budget => "the budget has to be from 0 to the number of frames"
      :page_count => "page_count has to be from 0 to 2^32"
    }
  }
}

// Why the budget wasn't raised.
pub type BadRaise = out_of_range | too_few_frames

BadRaise is Shown {
  fn text(self) -> Text {
    match self {
      :out_of_range => "a raise can't be negative, or take the budget above the number of frames"
      :too_few_frames => "too few frames are available to hold back"
    }
  }
}

// Why a task's request was refused.
pub type Fault =
  | no_such_page
  | page_in_use
  | not_owner
  | lost
  | out_of_memory
  | load_failed
  | save_failed
  | not_lost

Fault is Shown {
  fn text(self) -> Text {
    match self {
      :no_such_page => "the page's number isn't below page_count"
      :page_in_use => "the page is already mapped"
      :not_owner => "the task doesn't own the page"
      :lost => "the page was lost to an uncorrectable error"
      :out_of_memory => "no frame is available"
      :load_failed => "the store couldn't supply the page"
      :save_failed => "the page couldn't be read or stored"
      :not_lost => "the page isn't lost, or has already been restarted"
    }
  }
}

pub data OutsideMemory { address: Int }

OutsideMemory is Shown {
  fn text(self) -> Text { "address {@address} is outside the memory" }
}

// The Source is the page's clean copy. A page that's in a frame has one until it's touched for
// writing, and one that's waiting has nothing else.
type Place = unmapped | in_frame(Frame, Source?) | waiting(Source) | lost

data Entry { place: Place = :unmapped, owners: Owners = Owners() }

// Otherwise a frame could change without the proofs knowing.
claim never uses Memory except [Contents.clear, Contents.transfer, Contents.load, Contents.save]

pub type Layer {
  geometry: Geometry,
  history: History,
  frames: Frames,
  pages: List<Entry>,
  waiting_count: Size = 0,
  // The faulty frames whose pages have no clean copy, so that a rescue needn't search for them.
  urgent: BitSet = BitSet(),
  // The pages whose copy in the store is their own, and not that of an earlier page with the same
  // number. A field in Entry would make the page table a fifth larger.
  stored: BitSet = BitSet(),
  contents: Contents = Contents(),
  // What each page was mapped or restarted with, or was last written with.
  latest: ProofOnly<SpecMap<Page, Data>> = proof_only(SpecMap()),
}
  claim @frames.count() == @geometry.frame_count() and @pages.size <= 1 << 32

  // A page and its frame point to each other. So no two pages have one frame, and none has a
  // retired one.
  claim every n, entry in @pages {
    if entry.place is :in_frame(frame, _) {
      Int(frame) < @frames.count() and @frames.holder(frame) == Page(u32(n))
    }
  }
  claim every frame: Frame {
    if Int(frame) < @frames.count() and @frames.holder(frame) is some(page) {
      Int(page) < @pages.size and @pages[Int(page)].place is :in_frame(own, _) and own == frame
    }
  }

  // A page's frame and its clean copy both have its latest data, so it's never stale or another's.
  claim every page: Page {
    if @frame_of(page) is some(frame) { @latest.get(page) == @contents.in_frame(frame) }
  }
  claim every page: Page {
    if @clean_copy(page) is some(source) { @latest.get(page) == @data_from(source, page) }
  }
  claim every method except [map, restart, touch] { identical(@latest, old @latest) }

  // So a page that's mapped again doesn't come with earlier owners, or with what they saved.
  claim every entry in @pages {
    if entry.place is :unmapped { entry.owners.is_empty() }
  }
  claim every page: Page {
    if @has_stored_copy(page) { @is_mapped(page) }
  }

  // No page is ever filled from another's save.
  claim every page: Page {
    if @clean_copy(page) == :stored { @has_stored_copy(page) }
  }

  // Only a map or a save gives a page a copy in the store, and it keeps that while it's mapped.
  claim every pub method except [map, save] {
    every page: Page {
      @has_stored_copy(page) == ((old self).has_stored_copy(page) and @is_mapped(page))
    }
  }

  claim @waiting_count == @pages.count(entry => entry.place is :waiting(_))

  claim every n: Int {
    if @urgent.has(n) { 0 <= n < @frames.count() }
  }
  claim every frame: Frame {
    @urgent.has(Int(frame)) == (not @frames.is_sound(frame) and @holds_only_copy(frame))
  }

  // So no error on a condemned line reaches the history.
  claim every cell: Cell {
    every frame: Frame {
      if @history.is_on_condemned_line(cell) and @geometry.holds(frame, cell) {
        @frames.is_condemned(frame)
      }
    }
  }

  // There's a free frame for each one that the budget may yet retire. Until it's spent, there's
  // also one for each page that's waiting.
  claim @frames.available() >= if @frames.budget_left() > 0 { @waiting_count } else { 0 }

  claim every method except [raise_budget] { @frames.budget == old @frames.budget }

  // Only a report counts as evidence.
  claim every pub method except [report] {
    identical(@geometry, old @geometry)
      and identical(@history, old @history)
      and @pages.size == old @pages.size
  }
  claim every pub method except [report, avoid] { @frames.has_same_health(old @frames) }

  // Only a report or a rescue retires a frame.
  claim every pub method except [report, rescue] {
    @retired_count() == old @retired_count() and @retired_only(old self, [])
  }

  // Retirement is for good.
  claim every method {
    every frame: Frame {
      if (old self).is_retired(frame) { @is_retired(frame) }
    }
  }

  // Only a restart cuts an owner off, and that lasts until it gives the page up or restarts it.
  claim every pub method except [restart] {
    every page: Page {
      every task: Task {
        @is_cut_off(task, page) == ((old self).is_cut_off(task, page) and @owns(task, page))
      }
    }
  }

  // Unless it's restarted, a lost page stays lost for as long as anyone owns it.
  claim every pub method except [restart] {
    every page: Page {
      if (old self).is_lost(page) and not @is_lost(page) {
        every task: Task { not @owns(task, page) }
      }
    }
  }

// `budget` is a number of frames. Pages are numbered from 0 to below `page_count`, which by default
// is the number of frames.
pub fn Layer.new(
  geometry: Geometry,
  budget: Int,
  thresholds: Thresholds = Thresholds {},
  page_count: Int? = none,
) -> Layer fails BadSetting {
  claim succeeds == (0 <= budget <= geometry.frame_count() and 0 <= (page_count else 0) <= 1 << 32)
  claim if succeeds {
    result.frames.budget == budget and result.retired_count() == 0
  }

  claim if succeeds {
    result.history.size == 0
      and result.history.follows(thresholds)
      and every line: Line { not result.history.is_condemned(line) }
  }

  claim if succeeds {
    identical(result.geometry, geometry) and every frame: Frame {
      if Int(frame) < geometry.frame_count() { result.frames.is_sound(frame) }
    }
  }

  claim if succeeds {
    result.pages.size == (page_count else geometry.frame_count())
      and every page: Page { not result.is_mapped(page) }
  }

  frame_count = geometry.frame_count()
  if not 0 <= budget <= frame_count { fail :budget }
  size = page_count else frame_count
  if not 0 <= size <= 1 << 32 { fail :page_count }

  Layer {
    geometry,
    history: History(thresholds),
    frames: Frames(frame_count, budget),
    pages: List.filled(size, Entry {}),
  }
}

// How many more pages can be mapped. Pages that are waiting to be reloaded come before new ones.
pub fn Layer.available_frames(self) -> Int {
  claim result == max(@frames.free_count() - @budget_left() - @waiting_count, 0)

  max(@frames.available() - @waiting_count, 0)
}

pub fn Layer.budget_left(self) -> Size {
  claim result == max(@frames.budget - @retired_count(), 0)

  @frames.budget_left()
}

// Lets the layer retire `extra` more frames. Any that were retired past the old budget count
// against the new one, and what's then left is held back.
pub fn Layer.raise_budget(edit self, extra: Int) fails BadRaise {
  spec raised = old @frames.budget + extra
  spec gained = max(raised - old @retired_count(), 0) - old @budget_left()

  claim if extra < 0 or raised > @geometry.frame_count() {
    fails :out_of_range
  } else if gained > old @available_frames() {
    fails :too_few_frames
  } else {
    succeeds
      and @frames.budget == raised
      and @available_frames() == old @available_frames() - gained
  }

  claim @changes_only(old self, none)
  claim if fails { identical(self, old self) }

  if not 0 <= extra <= @geometry.frame_count() - @frames.budget { fail :out_of_range }
  left = max(@frames.budget + extra - @retired_count(), 0)
  if left - @budget_left() > @available_frames() { fail :too_few_frames }
  @frames.raise_budget(extra)
}

pub fn Layer.retired_count(self) -> Size { @frames.retired_count }

pub fn Layer.is_retired(self, frame: Frame) -> Bool {
  Int(frame) < @geometry.frame_count() and @frames.is_retired(frame)
}

pub fn Layer.frame_of(self, page: Page) -> Frame? {
  if (try @pages.get(Int(page))).place is :in_frame(frame, _) { frame } else { none }
}

pub fn Layer.owns(self, task: Task, page: Page) -> Bool {
  Int(page) < @pages.size and @pages[Int(page)].owners.has(task)
}

// Refuses a task that doesn't own the page, or that another owner's restart has cut off from it.
inline fn Layer.check_access(self, task: Task, page: Page) fails Fault {
  if Int(page) < @pages.size and @pages[Int(page)].owners.is_current(task) { return }
  fail if @owns(task, page) { Fault.lost } else { Fault.not_owner }
}

// Gives a task a page, which starts as zeros or as the store's copy of that page.
pub fn Layer.map(edit self, task: Task, page: Page, source: Source = :zeros) fails Fault
    uses Memory {
  claim if Int(page) >= old @pages.size {
    fails :no_such_page
  } else if (old self).is_mapped(page) {
    fails :page_in_use
  } else if (old self).available_frames() <= 0 {
    fails :out_of_memory
  } else if source is :stored and Memory.load(page) returned false {
    fails :load_failed
  } else {
    succeeds
  }

  claim if succeeds {
    @frame_of(page) is not none
      and @clean_copy(page) == source
      and @has_stored_copy(page) == (source is :stored)
      and every each: Task { @owns(each, page) == (each == task) }
  }

  claim @changes_only(old self, if succeeds { page } else { none })
  claim if (old @frames).has_sound_spare() { @new_frames_are_sound(old self) }

  claim if succeeds { @latest.get(page) == (old self).data_from(source, page) }
  claim every other: Page {
    if (old self).is_mapped(other) { @latest.get(other) == (old @latest).get(other) }
  }

  if Int(page) >= @pages.size { fail :no_such_page }
  if @pages[Int(page)].place is not :unmapped { fail :page_in_use }
  if @available_frames() == 0 { fail :out_of_memory }

  @latest = proof_only(@latest.with_entry(page, @data_from(source, page)))
  _ = @load(page, source)
  @pages[Int(page)].owners.add(task)
}

// Starts a lost page again, as zeros or as its own copy in the store. It stays lost to any other
// owners, who would otherwise read old data with no warning.
pub fn Layer.restart(edit self, task: Task, page: Page, source: Source) fails Fault uses Memory {
  claim if not (old self).owns(task, page) {
    fails :not_owner
  } else if not (old self).is_lost(page) {
    fails :not_lost
  } else if (old self).available_frames() <= 0 {
    fails :out_of_memory
  } else if source is :stored and not (old self).has_stored_copy(page) {
    fails :load_failed
  } else if source is :stored and Memory.load(page) returned false {
    fails :load_failed
  } else {
    succeeds
  }

  claim if succeeds {
    @can_use(task, page) and @frame_of(page) is not none and @clean_copy(page) == source
  }

  claim @changes_only(old self, if succeeds { page } else { none })
    and @has_same_owners(old self, page)
  claim if fails { @frames.is_same_as(old @frames) }
  claim if (old @frames).has_sound_spare() { @new_frames_are_sound(old self) }

  // It uses up one available frame, and leaves those that are held back or that waiting pages need.
  claim @available_frames() == old @available_frames() - Int(succeeds)
  claim if succeeds { @frames.free_count() >= @budget_left() + @waiting_count }

  // No other task can read what the page went back to.
  claim every other: Task {
    if other != task and (old self).is_lost_to(other, page) { @is_lost_to(other, page) }
  }

  claim if succeeds { @latest.get(page) == (old self).data_from(source, page) }
  claim every other: Page {
    if not (old self).is_lost(other) { @latest.get(other) == (old @latest).get(other) }
  }

  if not @owns(task, page) { fail :not_owner }
  if @pages[Int(page)].place is not :lost { fail :not_lost }
  if @available_frames() == 0 { fail :out_of_memory }
  if source is :stored and not @stored.has(Int(page)) { fail :load_failed }

  @latest = proof_only(@latest.with_entry(page, @data_from(source, page)))
  _ = @load(page, source)
  @pages[Int(page)].owners.cut_off_all_but(task)
}

// Makes another task an owner of one of this task's pages.
pub fn Layer.share(edit self, task: Task, page: Page, other: Task) fails Fault {
  claim if not (old self).owns(task, page) {
    fails :not_owner
  } else if (old self).is_lost_to(task, page) or (old self).is_lost_to(other, page) {
    fails :lost
  } else {
    succeeds and @place(page) == (old self).place(page) and every each: Task {
      @owns(each, page) == (each == other or (old self).owns(each, page))
    }
  }

  claim @changes_only(old self, if succeeds { page } else { none })

  @check_access(task, page)
  edit entry = @pages[Int(page)]
  if entry.place is :lost or entry.owners.is_cut_off(other) { fail :lost }
  entry.owners.add(other)
}

// Gives up a task's share of a page. When the last owner does, its frame and its number are free.
// If only owners that are cut off are left, just its frame is, and the page is lost again.
pub fn Layer.unmap(edit self, task: Task, page: Page) fails Fault {
  claim if (old self).owns(task, page) {
    succeeds and @is_given_up(old self, task, page)
  } else {
    fails :not_owner
  }

  claim @changes_only(old self, if succeeds { page } else { none })

  if not @owns(task, page) { fail :not_owner }
  @disown(task, page)
}

// Unmaps all of a task's pages. It looks through the whole page table.
pub fn Layer.end_task(edit self, task: Task) {
  claim every page: Page {
    if (old self).owns(task, page) {
      @is_given_up(old self, task, page)
    } else {
      @is_unchanged(old self, page)
    }
  }

  for n in 0..@pages.size {
    // The prover can find this by itself, but takes minutes to.
    invariant every page: Page {
      if Int(page) < n and (old self).owns(task, page) {
        @is_given_up(old self, task, page)
      } else {
        @is_unchanged(old self, page)
      }
    }

    if @pages[n].owners.has(task) { @disown(task, Page(u32(n))) }
  }
}

// Returns the frame for one read or write, as a processor's address translation would. Don't keep
// it, since the page may be moved, and the layer has to know of every write.
pub inline fn Layer.touch(edit self, task: Task, page: Page, access: Access) -> Frame fails Fault
    uses Memory {
  claim if succeeds {
    @owns(task, page) and @frame_of(page) == result and not @is_retired(result)
  }

  claim @clean_copy(page)
    == if succeeds and access is :write { none } else { (old self).clean_copy(page) }
  claim @changes_only(old self, if succeeds { page } else { none })
    and @has_same_owners(old self, page)
  claim (fails :not_owner) == not (old self).owns(task, page)
  claim if (old @frames).has_sound_spare() { @new_frames_are_sound(old self) }

  // The frame has the page's latest data, which only a write changes.
  claim if succeeds { @latest.get(page) == @contents.in_frame(result) }
  claim every each: Page {
    (succeeds and access is :write and each == page) or @latest.get(each) == (old @latest).get(each)
  }

  // A task may write just part of the page, so the rest has to be there first.
  claim if succeeds and access is :write { Contents.note_write(frame: result) called }
  claim before Contents.note_write(contents, frame) {
    (old @latest).get(page) == contents.in_frame(frame)
  }

  // Every owner that has lost the page faults, and no other does while it's in a frame.
  claim if (old self).is_lost_to(task, page) { fails :lost and @is_lost_to(task, page) }
  claim if (old self).can_use(task, page) and (old self).frame_of(page) is some(frame) {
    succeeds and result == frame
  }

  // A page that's waiting is reloaded unless the store refuses or there isn't one free frame, even
  // among those that are held back.
  claim if (old self).can_use(task, page) and (old self).is_waiting(page) {
    if (old @frames).free_count() == 0 {
      fails :out_of_memory
    } else if (old self).was_refused_by_store(page) {
      fails :load_failed
    } else {
      succeeds
    }
  }

  @check_access(task, page)
  frame = match @pages[Int(page)].place {
    :in_frame(frame, _) => frame
    :waiting(source) => @load(page, source)
    :lost => fail :lost
    :unmapped => never
  }

  if access is :write {
    was_clean = @pages[Int(page)].place is :in_frame(_, some(_))
    if was_clean and @frames.at_risk.has(Int(frame)) { @urgent.add(Int(frame)) }
    @pages[Int(page)].place = :in_frame(frame, none)
    @contents.note_write(frame)
    @latest = proof_only(@latest.with_entry(page, @contents.in_frame(frame)))
  }

  frame
}

// Writes a page to the store, so that it has a clean copy until it's next written.
pub fn Layer.save(edit self, task: Task, page: Page) fails Fault uses Memory {
  // The page only gains a clean copy if the store took it, from the page's own frame.
  claim if succeeds {
    @can_use(task, page)
      and @clean_copy(page) == :stored
      and ((old self).clean_copy(page) == :stored
        or (@frame_of(page) is some(own) and Memory.save(page, own) returned true))
  } else {
    @clean_copy(page) == (old self).clean_copy(page)
  }

  claim if (old self).can_use(task, page) and (old self).frame_of(page) is some(own) {
    @frame_of(page) == own and (succeeds or Memory.save(page, own) returned false)
  }

  claim @has_stored_copy(page) == (succeeds or (old self).has_stored_copy(page))
  claim before Memory.save(saved, _) { saved == page and (old self).can_use(task, page) }
  claim @changes_only(old self, if (old self).owns(task, page) { page } else { none })
    and @has_same_owners(old self, page)
  claim @is_lost(page) == (old self).is_lost(page)
  claim if (old @frames).has_sound_spare() { @new_frames_are_sound(old self) }

  frame = @touch(task, page, :read)
  if @pages[Int(page)].place is :in_frame(_, some(:stored)) { return }
  if not @contents.save(page, frame) { fail :save_failed }
  @pages[Int(page)].place = :in_frame(frame, :stored)
  @stored.add(Int(page))
  @urgent.remove(Int(frame))
}

// Acts on one error report.
pub fn Layer.report(edit self, report: Report) -> Outcome fails OutsideMemory uses Memory {
  claim fails == not (0 <= report.address < @geometry.total_bytes())
  claim @keeps(old self)

  // The outcome names all that happened, each thing once, and nothing else.
  claim if succeeds {
    result.cell == @geometry.decode(report.address) and result.severity == report.severity
  }

  claim if succeeds { @accounts_for(old self, result.actions(), Actions {}) }
  claim if succeeds { @lists_owners(result.lost) }
  claim if fails { identical(self, old self) }

  // The history decides, unless the frame is on a line that was condemned earlier.
  claim if succeeds {
    if (old @frames).is_condemned(@geometry.frame_of(report.address)) {
      result.diagnosis is :known_line and identical(@history, old @history)
    } else {
      result.diagnosis == (old @history).diagnosis(result.cell, report.at)
        and @history.has_recorded(old @history, result.cell, report.at)
    }
  }

  claim if succeeds {
    every line: Line {
      @history.is_condemned(line)
        == ((old @history).is_condemned(line) or result.diagnosis == :line(line))
    }
  }

  // A line is only condemned if a different cell on it was reported earlier, and neither cell is on
  // a line that's already condemned.
  claim if succeeds and result.diagnosis is :line(line) {
    (old @history).has_other_evidence(line, result.cell)
      and not (old @history).is_on_condemned_line(result.cell)
  }

  claim if report.severity is :corrected { @is_within_budget(old self) }

  // Unless a line is condemned, no frame is retired but the one that had the error.
  claim if succeeds and result.diagnosis is not :line(_) {
    @retired_only(old self, [@geometry.frame_of(report.address)])
  }

  // A frame is only retired if it's endangered, or if it's the one with an uncorrectable error.
  claim if succeeds {
    every each in result.retired {
      @is_endangered(each, result) or @is_reported_unreadable(each, result)
    }
  }

  // Every endangered frame is retired, unless the budget is spent or its page has nowhere to go.
  claim if succeeds {
    every each: Frame {
      if @is_endangered(each, result) { @is_dealt_with(each) }
    }
  }

  // The pages that are left in such frames are the ones that are listed as at risk.
  claim if succeeds {
    every page: Page {
      result.at_risk.has(page) == (@frame_of(page) is some(own) and @is_endangered(own, result))
    }
  }

  // Apart from an unreadable frame, which always goes, a short budget is spent in order of urgency.
  claim if succeeds and @frames.has_sound_spare() {
    every kept: Frame {
      if @is_endangered(kept, result) and not @is_retired(kept) {
        every gone in result.retired {
          @is_reported_unreadable(gone, result)
            or (old self).goes_first(gone, kept, @geometry.frame_of(report.address))
        }
      }
    }
  }

  // No page stays at risk, with somewhere to go, because the budget was spent on an empty frame.
  claim if succeeds and @frames.has_sound_spare() and not result.at_risk.is_empty() {
    every gone in result.retired {
      not (old @frames).is_free(gone) or @is_reported_unreadable(gone, result)
    }
  }

  // Frames only stop being sound by being endangered, so the layer can't run out of them otherwise.
  claim if succeeds {
    every each: Frame {
      @frames.is_sound(each) == ((old @frames).is_sound(each) and not @is_endangered(each, result))
        and @frames.is_condemned(each)
          == ((old @frames).is_condemned(each)
            or (result.diagnosis is :line(_) and @is_endangered(each, result)))
    }
  }

  // After an uncorrectable error the frame is gone, and its page is lost exactly if it had no clean
  // copy.
  claim if succeeds and report.severity is :uncorrectable {
    @is_retired(@geometry.frame_of(report.address)) and every page: Page {
      if (old self).frame_of(page) == @geometry.frame_of(report.address) {
        @is_lost(page) == ((old self).clean_copy(page) is none)
      }
    }
  }

  // A page that leaves its frame is moved intact, unless the memory said that the frame is
  // unreadable. So nothing else can lose it, or harm its owners.
  claim if succeeds { were_copied(result.moved, []) }
  claim if succeeds {
    every page: Page {
      if (old self).frame_of(page) is some(from) and @is_retired(from) {
        is_moved(result.moved, page)
          or @is_reported_unreadable(from, result)
          or Memory.transfer(from) returned false
      }
    }
  }

  claim if succeeds {
    every move in result.moved {
      not @is_reported_unreadable(move.from, result) and @frames.is_sound(move.to)
    }
  }

  // A page is only reloaded into a frame with a known fault if no other is free.
  claim if @frames.has_sound_spare() { @new_frames_are_sound(old self) }

  // A damaged page with a clean copy is reloaded at once, unless the store refuses or there isn't
  // one free frame, even among those that are held back.
  claim @waits_only_for_store(old self) or every each: Frame { not (old @frames).is_free(each) }

  Report { address, severity, at } = report
  cell = @geometry.decode(address) else fail OutsideMemory { address }
  frame = @geometry.frame_of(address)

  // A failing line reports without end, and would push everything else out of the history.
  diagnosis = if @frames.health(frame) is :bad_line {
    :known_line
  } else {
    @history.record(cell, at)
  }

  // Most reports need nothing done.
  if severity is :corrected and diagnosis is :isolated | :known_line {
    return Outcome { cell, severity, diagnosis }
  }

  // These are marked before anything is loaded or moved, so that pages go to other frames.
  endangered = match diagnosis {
    :isolated | :known_line => List<Frame>()
    :cell => [frame]
    :line(line) => @geometry.frames_on(line)
  }

  spec found = Outcome { cell, severity, diagnosis }
  prove every each: Frame { endangered.has(each) == @is_endangered(each, found) }
  @mark(endangered, if diagnosis is :cell { :bad_cell } else { :bad_line })
  if diagnosis is :line(line) { @history.condemn(line) }

  var done = Actions {}
  prove endangered.is_empty() or endangered.has(frame)
  prove every each: Frame {
    @is_reported_unreadable(each, found) == (severity is :uncorrectable and each == frame)
  }

  prove every each in endangered { @stake(each) == (old self).stake(each) }
  @respond(frame, severity, endangered, edit done)
  prove @lists_retired(old self, done.retired, [])
  Actions { retired, moved, reloaded, waiting, lost } = take done
  at_risk = @pages_in(endangered)
  outcome = Outcome { cell, severity, diagnosis, retired, moved, at_risk, reloaded, waiting, lost }
  prove every each: Frame { endangered.has(each) == @is_endangered(each, outcome) }
  prove every each: Frame {
    @is_reported_unreadable(each, outcome) == (severity is :uncorrectable and each == frame)
  }

  prove @geometry.frame_of(address) == frame
  prove @retires_in_order(old self, endangered, frame, unreadable_frame(severity, frame))
  prove every gone in outcome.retired { @is_retired(gone) and not (old self).is_retired(gone) }
  prove every gone in outcome.retired { endangered.is_empty() or endangered.has(gone) }
  prove if @frames.has_sound_spare() and not outcome.at_risk.is_empty() {
    @frame_of(outcome.at_risk[0]) is some(kept)
      and endangered.has(kept)
      and not @is_retired(kept)
      and (old self).stake(kept) is not :nothing
  }

  outcome
}

// Keeps pages from being moved into a frame whose uncorrectable error is about to be reported.
internal fn Layer.avoid(edit self, frame: Frame) {
  require Int(frame) < @geometry.frame_count()

  claim @has_marked(old self, [frame], :bad_cell)

  @mark([frame], :bad_cell)
}

// Records a fault in each of these frames.
fn Layer.mark(edit self, endangered: [Frame], health: Health) {
  proved require health is not :sound and every frame in endangered { Int(frame) < @frames.count() }

  claim @has_marked(old self, endangered, health)

  for i, frame in endangered {
    invariant @has_marked(old self, endangered[..i], health)
    invariant every n: Int {
      if @urgent.has(n) { 0 <= n < @frames.count() }
    }

    invariant every each: Frame {
      @urgent.has(Int(each)) == (not @frames.is_sound(each) and (old self).holds_only_copy(each))
    }

    prove (@stake(frame) is :only_copy) == (old self).holds_only_copy(frame)
    if @stake(frame) is :only_copy { @urgent.add(Int(frame)) }
    @frames.mark(frame, health)
  }
}

fn Layer.pages_in(self, frames: [Frame]) -> List<Page> {
  proved require @are_suspect(frames)

  claim every page: Page {
    result.has(page) == (@frame_of(page) is some(frame) and frames.has(frame))
  }

  frames.filter_map(frame => @frames.holder(frame))
}

// Writes off the reported frame if it's unreadable, and then clears the endangered ones.
inline fn Layer.respond(
  edit self,
  reported: Frame,
  severity: Severity,
  endangered: [Frame],
  edit done: Actions,
) {
  proved require done == Actions {} and Int(reported) < @frames.count()
  proved require (endangered.is_empty() or endangered.has(reported)) and @are_suspect(endangered)

  spec unreadable = unreadable_frame(severity, reported)

  claim @follows(old self, done, old done)
  claim @waits_only_for_store(old self) or (old @frames).free_count() == 0
  claim @copies_what_it_can(old self, done, old done, unreadable)
  claim every move in done.moved { unreadable != move.from and @frames.is_sound(move.to) }
  claim if @frames.has_sound_spare() { @keeps_stakes(old self) and @new_frames_are_sound(old self) }
  claim every frame in done.retired { endangered.has(frame) or unreadable == frame }
  claim every frame in endangered { @is_dealt_with(frame) }
  claim @retires_in_order(old self, endangered, reported, unreadable)
  claim if unreadable is none {
    @is_within_budget(old self)
  } else {
    @has_written_off(old self, reported)
  }

  if severity is :uncorrectable and not @frames.is_retired(reported) {
    @write_off(reported, edit done)
  }

  if endangered.is_empty() { return }

  spec between = self
  spec so_far = done
  @evacuate(reported, endangered, edit done)
  prove disturbs_no_page_twice(old self, between, self)
  proof steps_add_up(old self, between, self, old done, so_far, done)
  prove if @frames.has_sound_spare() { between.keeps_stakes(old self) }
  prove @lists_real_moves(between, done.moved, [])
  prove every move in done.moved {
    not between.is_retired(move.from) and @frames.is_sound(move.to)
  }

  prove @retired_only(old self, endangered)
}

// Retires as many endangered frames as the budget covers, starting where the most is at stake.
fn Layer.evacuate(edit self, reported: Frame, endangered: [Frame], edit done: Actions) {
  proved require endangered.has(reported) and @are_suspect(endangered)

  claim @follows(old self, done, old done) and @moves_to_sound_frames(old self)
  claim @is_within_budget(old self) and @retired_only(old self, endangered + [reported])
  claim @waits_only_for_store(old self)
  claim @copies_what_it_can(old self, done, old done, none)
  claim every frame in endangered { @is_dealt_with(frame) }
  claim @retires_in_order(old self, endangered, reported, none)
  claim @keeps_stakes(old self)

  for rank, turn in Turn.all {
    invariant @are_suspect(endangered)
    invariant every each in endangered {
      Int(@turn(each, reported)) >= rank or @is_dealt_with(each)
    }

    for i, frame in endangered {
      invariant every k, each in endangered {
        Int(@turn(each, reported)) >= (if k < i { rank + 1 } else { rank }) or @is_dealt_with(each)
      }

      invariant @follows(old self, done, old done) and @moves_to_sound_frames(old self)
      invariant @is_within_budget(old self) and @retired_only(old self, endangered + [reported])
      invariant @waits_only_for_store(old self)
      invariant @retires_in_order(old self, endangered, reported, none)
      invariant @keeps_stakes(old self) and @are_suspect(endangered)
      invariant @copies_what_it_can(old self, done, old done, none)

      if @frames.budget_left() == 0 { break }
      if turn is :reported_page | :reported_free_frame and frame != reported { continue }
      if @turn(frame, reported) == turn {
        spec between = self
        spec so_far = done
        @vacate(frame, edit done)
        proof {
          sound_moves_add_up(old self, between, self)
          steps_add_up(old self, between, self, old done, so_far, done)
        }
      }
    }
  }
}

// The order in which endangered frames get the budget. Every page comes before any free frame.
type Turn = reported_page | only_copy | clean_page | reported_free_frame | free_frame

fn Layer.turn(self, frame: Frame, reported: Frame) -> Turn {
  proved require Int(frame) < @frames.count()

  match @stake(frame) {
    :nothing => if frame == reported { :reported_free_frame } else { :free_frame }
    _ if frame == reported => :reported_page
    :only_copy => :only_copy
    :clean_page => :clean_page
  }
}

// What an uncorrectable error in a frame would destroy.
type Stake = only_copy | clean_page | nothing

fn Layer.stake(self, frame: Frame) -> Stake {
  proved require Int(frame) < @frames.count()

  claim every page: Page {
    if @frame_of(page) == frame {
      result == if @clean_copy(page) is none { :only_copy } else { :clean_page }
    }
  }

  claim if @frames.is_free(frame) { result == :nothing }

  page = @frames.holder(frame) else return :nothing
  if @pages[Int(page)].place is :in_frame(_, some(_)) { :clean_page } else { :only_copy }
}

// Moves a frame's page, and retires the frame or frees it if the budget is spent. It does nothing
// if the page has no sound frame to go to.
fn Layer.vacate(edit self, frame: Frame, edit done: Actions) {
  proved require @are_suspect([frame])

  claim if old @budget_left() > 0 {
    @follows(old self, done, old done) and @keeps_stakes(old self) and @is_within_budget(old self)
  }

  claim @adds_to(old self, done, old done) and @moves_to_sound_frames(old self)
  claim @retired_only(old self, [frame]) and @vacates_only(old self, frame)
  claim @keeps_room(old self) and @harms_only_unreadable(old self, done)
  claim if (old self).can_vacate(frame) { @has_stepped(old self, frame, done, old done) }
  claim @waits_only_for_store(old self)
  claim @is_dealt_with(frame) and @retired_count() >= old @retired_count()
  claim @copies_what_it_can(old self, done, old done, none)

  if @frames.is_retired(frame) { return }

  if @frames.holder(frame) is some(page) {
    to = @frames.sound_spare() else return

    // The move reads the whole page, and may be the first to find that it's already damaged.
    if not @contents.transfer(frame, to) {
      @write_off(frame, edit done)
      return
    }

    :in_frame(_, clean_copy) = @pages[Int(page)].place else never
    @frames.take_sound_spare(page)
    @pages[Int(page)].place = :in_frame(to, clean_copy)
    @urgent.remove(Int(frame))
    if @frames.budget_left() == 0 { @frames.release(frame) }
    done.moved.push(Move { page, from: frame, to })
  }

  if @frames.budget_left() > 0 {
    @frames.retire(frame)
    done.retired.push(frame)
  }
}

// Retires a frame whose contents can't be read, whatever the budget, and reloads or loses its page.
fn Layer.write_off(edit self, frame: Frame, edit done: Actions) {
  proved require Int(frame) < @frames.count() and not @is_retired(frame)

  claim @keeps(old self) and @lists_each_page_once(old self, done, old done)
  claim @lists_pages(old self, done, old done)
    and @lists_retired(old self, done.retired, old done.retired)
  claim @follows(old self, done, old done)
  claim @has_written_off(old self, frame) and @retired_only(old self, [frame])
  claim @changes_only(old self, (old @frames).holder(frame))
  claim @retired_count() == old @retired_count() + 1 and done.moved == old done.moved
  claim done.retired == old done.retired + [frame]
  claim pages_named(done) == pages_named(old done) + Int(not (old @frames).is_free(frame))
  claim if (old @frames).has_sound_spare() {
    @new_frames_are_sound(old self) and @keeps_stakes(old self)
  } else {
    not @frames.has_sound_spare()
  }

  claim @waits_only_for_store(old self) or (old @frames).free_count() == 0

  holder = @frames.holder(frame)
  @urgent.remove(Int(frame))
  @frames.retire(frame)
  done.retired.push(frame)

  page = holder else return
  edit entry = @pages[Int(page)]
  :in_frame(_, some(source)) = entry.place else {
    entry.place = :lost
    done.lost.push(Loss { page, owners: entry.owners.list() })
    return
  }

  entry.place = :waiting(source)
  @waiting_count += 1
  to = @load(page, source) catch _ {
    done.waiting.push(page)
    return
  }

  done.reloaded.push(Move { page, from: frame, to })
}

// Fills a new frame for a page that has none.
inline fn Layer.load(edit self, page: Page, source: Source) -> Frame fails Fault {
  proved require Int(page) < @pages.size and @frame_of(page) is none
  proved require @latest.get(page) == @data_from(source, page)
  proved require @is_waiting(page) or @available_frames() > 0

  frame = @frames.allocate(page) else fail :out_of_memory
  match source {
    :zeros => @contents.clear(frame)
    :stored => if not @contents.load(page, frame) {
      @frames.release(frame)
      fail :load_failed
    }
  }

  if @pages[Int(page)].place is :waiting(_) { @waiting_count -= 1 }
  @pages[Int(page)].place = :in_frame(frame, source)
  if source is :stored { @stored.add(Int(page)) }
  frame
}

fn Layer.disown(edit self, task: Task, page: Page) {
  proved require @owns(task, page)

  claim @is_given_up(old self, task, page) and @changes_only(old self, page)

  edit entry = @pages[Int(page)]
  entry.owners.remove(task)
  if entry.owners.has_any_current() { return }
  match entry.place {
    :in_frame(frame, _) => {
      @urgent.remove(Int(frame))
      @frames.release(frame)
    }
    :waiting(_) => @waiting_count -= 1
    :unmapped | :lost => {}
  }

  if entry.owners.is_empty() {
    entry = Entry {}
    @stored.remove(Int(page))
  } else {
    entry.place = :lost
  }
}

// The claims above are written in terms of these definitions, which are never compiled.

spec fn Layer.place(self, page: Page) -> Place {
  if Int(page) < @pages.size { @pages[Int(page)].place } else { :unmapped }
}

pub spec fn Layer.is_mapped(self, page: Page) -> Bool { @place(page) is not :unmapped }
pub spec fn Layer.is_lost(self, page: Page) -> Bool { @place(page) is :lost }
pub spec fn Layer.is_waiting(self, page: Page) -> Bool { @place(page) is :waiting(_) }

spec fn Layer.is_cut_off(self, task: Task, page: Page) -> Bool {
  Int(page) < @pages.size and @pages[Int(page)].owners.is_cut_off(task)
}

pub spec fn Layer.is_lost_to(self, task: Task, page: Page) -> Bool {
  @owns(task, page) and (@is_lost(page) or @is_cut_off(task, page))
}

pub spec fn Layer.can_use(self, task: Task, page: Page) -> Bool {
  @owns(task, page) and not @is_lost_to(task, page)
}

pub spec fn Layer.clean_copy(self, page: Page) -> Source? {
  match @place(page) {
    :in_frame(_, source) => source
    :waiting(source) => source
    :unmapped | :lost => none
  }
}

pub spec fn Layer.has_stored_copy(self, page: Page) -> Bool { @stored.has(Int(page)) }

spec fn Layer.holds_only_copy(self, frame: Frame) -> Bool {
  Int(frame) < @frames.count() and @frames.holder(frame) is some(page) and @clean_copy(page) is none
}

spec fn Layer.data_from(self, source: Source, page: Page) -> Data {
  if source is :zeros { :zeros } else { @contents.in_store(page) }
}

// The page has the same frame, copies and owners.
spec fn Layer.is_unchanged(self, before: Layer, page: Page) -> Bool {
  @pages.size == before.pages.size
    and @has_stored_copy(page) == before.has_stored_copy(page)
    and if Int(page) < @pages.size { identical(@pages[Int(page)], before.pages[Int(page)]) }
}

spec fn Layer.changes_only(self, before: Layer, changed: Page?) -> Bool {
  every page: Page { changed == page or @is_unchanged(before, page) }
}

spec fn Layer.new_frames_are_sound(self, before: Layer) -> Bool {
  every page: Page {
    if @frame_of(page) is some(frame) and before.frame_of(page) != frame { @frames.is_sound(frame) }
  }
}

spec fn Layer.has_same_owners(self, before: Layer, page: Page) -> Bool {
  every task: Task { @owns(task, page) == before.owns(task, page) }
}

// The task no longer owns the page. Any other owners keep it as it was, unless they're all cut off,
// and then it's lost. If there are none, it's unmapped.
spec fn Layer.is_given_up(self, before: Layer, task: Task, page: Page) -> Bool {
  (every each: Task {
    @owns(each, page) == (each != task and before.owns(each, page))
      and @is_cut_off(each, page) == (each != task and before.is_cut_off(each, page))
  })
    and if any other: Task { @owns(other, page) and not @is_cut_off(other, page) } {
      @place(page) == before.place(page)
    } else if any other: Task { @owns(other, page) } {
      @is_lost(page)
    } else {
      not @is_mapped(page)
    }
}

// What handling an error leaves alone. A page is only disturbed if its frame is retired.
spec fn Layer.keeps(self, before: Layer) -> Bool {
  @keeps_pages(before) and every page: Page {
    if before.frame_of(page) is some(from) and @frame_of(page) != from { @is_retired(from) }
  }
}

// No page changes owners, or gains or loses a copy, and a page is only disturbed by leaving its
// frame. So none comes back once it's lost.
spec fn Layer.keeps_pages(self, before: Layer) -> Bool {
  identical(@geometry, before.geometry)
    and @frames.budget == before.frames.budget
    and @pages.size == before.pages.size
    and (every frame: Frame {
      if before.is_retired(frame) { @is_retired(frame) }
    })
    and every page: Page {
      if Int(page) < @pages.size {
        identical(@pages[Int(page)].owners, before.pages[Int(page)].owners)
          and @clean_copy(page) == before.clean_copy(page)
          and @has_stored_copy(page) == before.has_stored_copy(page)
          and (@is_unchanged(before, page)
            or (before.frame_of(page) is some(from) and @frame_of(page) != from))
      }
    }
}

spec fn Layer.was_refused_by_store(self, page: Page) -> Bool {
  @clean_copy(page) == :stored and Memory.load(page) returned false
}

spec fn Layer.waits_only_for_store(self, before: Layer) -> Bool {
  every page: Page {
    if @is_waiting(page) and not before.is_waiting(page) { @was_refused_by_store(page) }
  }
}

// Whether a frame holds the bad cell, or part of the failing line, that an outcome found.
spec fn Layer.is_endangered(self, frame: Frame, outcome: Outcome) -> Bool {
  match outcome.diagnosis {
    :isolated | :known_line => false
    :cell => @geometry.holds(frame, outcome.cell)
    :line(line) => @geometry.crosses(line, frame)
  }
}

spec fn Layer.is_reported_unreadable(self, frame: Frame, outcome: Outcome) -> Bool {
  outcome.severity is :uncorrectable and @geometry.holds(frame, outcome.cell)
}

spec fn Layer.goes_first(self, frame: Frame, other: Frame, reported: Frame) -> Bool {
  @urgency(frame, reported) >= @urgency(other, reported)
}

// This doesn't use `Turn`, so that a slip in its order can't change the claims too.
spec fn Layer.urgency(self, frame: Frame, reported: Frame) -> Int {
  if @stake(frame) is :nothing { return Int(frame == reported) }
  if frame == reported { 4 } else if @stake(frame) is :only_copy { 3 } else { 2 }
}

spec fn is_moved(moved: [Move], page: Page) -> Bool {
  any move in moved { move.page == page }
}

spec fn were_copied(moves: [Move], earlier: [Move]) -> Bool {
  every move in moves {
    earlier.has(move) or Memory.transfer(move.from, move.to) returned true
  }
}

spec fn Layer.is_dealt_with(self, frame: Frame) -> Bool {
  @is_retired(frame)
    or @budget_left() == 0
    or not (@frames.is_free(frame) or @frames.has_sound_spare())
}

spec fn Layer.is_within_budget(self, before: Layer) -> Bool {
  @retired_count() <= max(before.retired_count(), @frames.budget)
}

spec fn Layer.retired_only(self, before: Layer, allowed: [Frame]) -> Bool {
  every frame: Frame {
    allowed.has(frame) or @is_retired(frame) == before.is_retired(frame)
  }
}

// Whether `done` adds to `earlier` all that has happened since `before`, and nothing else.
spec fn Layer.accounts_for(self, before: Layer, done: Actions, earlier: Actions) -> Bool {
  @lists_retired(before, done.retired, earlier.retired)
    and @lists_real_moves(before, done.moved, earlier.moved)
    and @lists_real_moves(before, done.reloaded, earlier.reloaded)
    and @lists_pages(before, done, earlier)
    and @lists_each_page_once(before, done, earlier)
}

spec fn Layer.lists_retired(self, before: Layer, retired: [Frame], earlier: [Frame]) -> Bool {
  retired.size - earlier.size == @retired_count() - before.retired_count() and every frame: Frame {
    retired.has(frame)
      == (earlier.has(frame) or (@is_retired(frame) and not before.is_retired(frame)))
  }
}

spec fn Layer.lists_real_moves(self, before: Layer, moves: [Move], earlier: [Move]) -> Bool {
  every move in moves { earlier.has(move) or @has_made(before, move) }
}

spec fn Layer.lists_pages(self, before: Layer, done: Actions, earlier: Actions) -> Bool {
  every page: Page {
    names(done.lost, page)
        == (names(earlier.lost, page) or (@is_lost(page) and not before.is_lost(page)))
      and done.waiting.has(page)
        == (earlier.waiting.has(page) or (@is_waiting(page) and not before.is_waiting(page)))
      and if @frame_of(page) is some(frame) and before.frame_of(page) != frame {
        names_move(done, page, frame)
      }
  }
}

spec fn Layer.lists_each_page_once(self, before: Layer, done: Actions, earlier: Actions) -> Bool {
  every page: Page {
    times_named(done, page) == times_named(earlier, page) + Int(@place(page) != before.place(page))
  }
}

spec fn Layer.has_made(self, before: Layer, move: Move) -> Bool {
  before.frame_of(move.page) == move.from
    and @frame_of(move.page) == move.to
    and move.from != move.to
}

spec fn times_named(done: Actions, page: Page) -> Int {
  done.moved.count(move => move.page == page)
    + done.reloaded.count(move => move.page == page)
    + done.waiting.count(each => each == page)
    + done.lost.count(loss => loss.page == page)
}

spec fn Layer.lists_owners(self, lost: [Loss]) -> Bool {
  every loss in lost {
    every task: Task { loss.owners.has(task) == @owns(task, loss.page) }
  }
}

spec fn names(lost: [Loss], page: Page) -> Bool {
  any loss in lost { loss.page == page }
}

spec fn names_move(done: Actions, page: Page, to: Frame) -> Bool {
  (any move in done.moved { move.page == page and move.to == to })
    or any move in done.reloaded { move.page == page and move.to == to }
}
