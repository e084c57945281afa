// A memory layer that recognizes failing rows and columns from error reports, moves endangered
// pages and confines unrecoverable damage to the tasks that own it.
//
// This file has the layer's state, the rules that every call keeps, and the budget. The rest of the
// module is in its parts:
//
//   failures.stet       why a call is refused
//   requests.stet       the tasks' calls, such as `map`, `touch` and `restart`
//   report.stet         what an error report leads to
//   rescue.stet         the pages that reports leave at risk
//   vacate.stet         how a report or a rescue empties one frame
//   terms.stet          the spec functions that the claims use
//   proofs/steps.stet   lemmas, which only the prover needs

pub module

// These computers can't be restarted, so each index, sum and `never` here and in what this imports
// is proved. `must not panic` would ask the same of the caller's Memory.
must only panic explicitly

part failures, requests, report, rescue, vacate, terms, proofs/steps

import bitset { BitSet }
import ./contents { Contents, Data }
import ./frames { Frames, Health }
import ./geometry { Cell, Frame, Geometry, Line }
import ./history { Diagnosis, History }
import ./memory { Memory, Page, Report, Severity }
import ./outcome { Actions, Loss, Move, Outcome, Rescue, no_actions }
import ./owners { Owners }
import ./pages { PageTable, Place }

pub type Window = history.Window

pub type Threshold = history.Threshold

pub type Task = owners.Task
pub type Thresholds = history.Thresholds

pub type Source = pages.Source
pub type Access = read | write

// Otherwise a frame could change without the proofs knowing.
claim never uses Memory except [Contents.clear, Contents.transfer, Contents.load, Contents.save]

pub type Layer {
  geometry: Geometry,
  history: History,
  frames: Frames,
  pages: PageTable,
  contents: Contents = Contents(),
  // What each page was mapped or restarted with, or was last written with.
  latest: ProofOnly<SpecMap<Page, Data>> = proof_only(SpecMap()),
}
  claim @frames.count() == @geometry.frame_count() and @pages.count() <= 1 << 32

  // A page and its frame point to each other. So no two pages have one frame, and none has a
  // retired one.
  claim every n, entry in @pages.entries {
    if entry.place is :in_frame(frame, _) {
      Int(frame) < @frames.count() and @frames.holder(frame) == Page(u32(n))
    }
  }
  claim every frame: Frame {
    if Int(frame) < @frames.count() and @frames.holder(frame) is some(page) {
      Int(page) < @pages.count() and @pages.place(page) is :in_frame(own, _) and own == frame
    }
  }

  // A page's frame and its clean copy both have its latest data, so it's never stale or another's.
  claim every page: Page {
    if @frame_of(page) is some(frame) { @latest.get(page) == @contents.in_frame(frame) }
  }
  claim every page: Page {
    if @clean_copy(page) is some(source) { @latest.get(page) == @data_from(source, page) }
  }
  claim every method except [map, restart, touch] { identical(@latest, old @latest) }

  // So a page that's mapped again doesn't come with earlier owners, or with what they saved.
  claim every entry in @pages.entries {
    if entry.place is :unmapped { entry.owners.is_empty() }
  }
  claim every page: Page {
    if @has_stored_copy(page) { @is_mapped(page) }
  }

  // No page is ever filled from another's save.
  claim every page: Page {
    if @clean_copy(page) == :stored { @has_stored_copy(page) }
  }

  // Only a map or a save gives a page a copy in the store, and it keeps that while it's mapped.
  claim every pub method except [map, save] {
    every page: Page {
      @has_stored_copy(page) == ((old self).has_stored_copy(page) and @is_mapped(page))
    }
  }

  claim every n: Int {
    if @pages.urgent.has(n) { 0 <= n < @frames.count() }
  }
  claim every frame: Frame {
    @pages.urgent.has(Int(frame)) == (not @frames.is_sound(frame) and @holds_only_copy(frame))
  }

  // So no error on a condemned line reaches the history.
  claim every cell: Cell {
    every frame: Frame {
      if @history.is_on_condemned_line(cell) and @geometry.holds(frame, cell) {
        @frames.is_on_condemned_line(frame)
      }
    }
  }

  // There's a free frame for each one that the budget may yet retire. Until it's spent, there's
  // also one for each page that's waiting.
  claim @frames.available() >= if @frames.budget_left() > 0 { @pages.waiting_count } else { 0 }

  claim every method except [raise_budget] { @frames.budget == old @frames.budget }

  // Only a report counts as evidence.
  claim every pub method except [report] {
    identical(@geometry, old @geometry)
      and identical(@history, old @history)
      and @pages.count() == old @pages.count()
  }
  claim every pub method except [report, avoid] { @frames.has_same_health(old @frames) }

  // Only a report or a rescue retires a frame.
  claim every pub method except [report, rescue] {
    @retired_count() == old @retired_count() and @retired_only(old self, [])
  }

  // Retirement is for good.
  claim every method {
    every frame: Frame {
      if (old self).is_retired(frame) { @is_retired(frame) }
    }
  }

  // Only a restart cuts an owner off, and that lasts until it gives the page up or restarts it.
  claim every pub method except [restart] {
    every page: Page {
      every task: Task {
        @is_cut_off(task, page) == ((old self).is_cut_off(task, page) and @owns(task, page))
      }
    }
  }

  // Unless it's restarted, a lost page stays lost for as long as anyone owns it.
  claim every pub method except [restart] {
    every page: Page {
      if (old self).is_lost(page) and not @is_lost(page) {
        every task: Task { not @owns(task, page) }
      }
    }
  }

// `budget` is a number of frames. Pages are numbered from 0 to below `page_count`, which by default
// is the number of frames.
pub fn Layer.new(
  geometry: Geometry,
  budget: Int,
  thresholds: Thresholds = Thresholds {},
  page_count: Int? = none,
) -> Layer fails BadSetting {
  claim succeeds == (0 <= budget <= geometry.frame_count() and 0 <= (page_count else 0) <= 1 << 32)
  claim if succeeds {
    result.frames.budget == budget and result.retired_count() == 0
  }

  claim if succeeds {
    result.history.size == 0
      and result.history.has_thresholds(thresholds)
      and every line: Line { not result.history.is_condemned(line) }
  }

  claim if succeeds {
    identical(result.geometry, geometry) and every frame: Frame {
      if Int(frame) < geometry.frame_count() { result.frames.is_sound(frame) }
    }
  }

  claim if succeeds {
    result.pages.count() == (page_count else geometry.frame_count())
      and every page: Page { not result.is_mapped(page) }
  }

  frame_count = geometry.frame_count()
  if not 0 <= budget <= frame_count { fail :budget }
  size = page_count else frame_count
  if not 0 <= size <= 1 << 32 { fail :page_count }

  Layer {
    geometry,
    history: History(thresholds),
    frames: Frames(frame_count, budget),
    pages: PageTable(size),
  }
}

// How many more pages can be mapped. Pages that are waiting to be reloaded come before new ones.
pub fn Layer.available_frames(self) -> Int {
  claim result == max(@frames.free_count() - @budget_left() - @pages.waiting_count, 0)

  max(@frames.available() - @pages.waiting_count, 0)
}

pub fn Layer.budget_left(self) -> Size {
  claim result == max(@frames.budget - @retired_count(), 0)

  @frames.budget_left()
}

// Lets the layer retire `extra` more frames. Any that were retired past the old budget count
// against the new one, and what's then left is held back.
pub fn Layer.raise_budget(edit self, extra: Int) fails BadRaise {
  spec raised = old @frames.budget + extra
  spec gained = max(raised - old @retired_count(), 0) - old @budget_left()

  claim if extra < 0 or raised > @geometry.frame_count() {
    fails :out_of_range
  } else if gained > old @available_frames() {
    fails :too_few_frames
  } else {
    succeeds
      and @frames.budget == raised
      and @available_frames() == old @available_frames() - gained
  }

  claim @changes_only(old self, none)
  claim if fails { identical(self, old self) }

  if not 0 <= extra <= @geometry.frame_count() - @frames.budget { fail :out_of_range }
  left = max(@frames.budget + extra - @retired_count(), 0)
  if left - @budget_left() > @available_frames() { fail :too_few_frames }
  @frames.raise_budget(extra)
}

pub fn Layer.retired_count(self) -> Size { @frames.retired_count }

pub fn Layer.is_retired(self, frame: Frame) -> Bool {
  Int(frame) < @geometry.frame_count() and @frames.is_retired(frame)
}

pub fn Layer.frame_of(self, page: Page) -> Frame? {
  if (try @pages.entries.get(Int(page))).place is :in_frame(frame, _) { frame } else { none }
}

pub fn Layer.owns(self, task: Task, page: Page) -> Bool {
  Int(page) < @pages.count() and @pages.owners(page).has(task)
}
