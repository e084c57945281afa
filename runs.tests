// Several tasks take turns at random while the memory decays, and the machine is held to the plain
// record in model.tests.

import random
import ./geometry { Frame }
import ./memory { Memory, Page, Report }
import ./model { Kind, PlainHistory, Run, Setup, any_setup, any_severity, task_count }
import ./retire { Task }

test "tasks read what was written or fault, however the memory fails" (seed: u32) {
  var rng = random.new(seed)
  var run = Run(any_setup(each(Kind.all), edit rng))
  for _ in 0..400 {
    if rng.chance(0.06) { run.decay(edit rng) } else { run.request(edit rng) }
  }

  run.check_owners()
  run.damage_every_page()
}

test "each report retires just what it should" (seed: u32) {
  var rng = random.new(seed)
  setup = any_setup(each(Kind.all), edit rng)
  var run = Run(setup), history = PlainHistory { thresholds: setup.thresholds }
  var condemned = Set<Frame>()
  geometry = copy run.machine.dram.geometry
  for _ in 0..30 {
    for _ in 0..8 { run.request(edit rng) }
    run.machine.dram.is_store_down = rng.chance(0.1)
    address = rng.below(setup.total_words() * 8)
    frame = Frame(u32(address / setup.shape.page_bytes))
    report = Report { address, severity: any_severity(edit rng), at: rng.below(40) * 1h }
    outcome = with Memory = edit run.machine.dram { run.machine.layer.report(report) }
    expect outcome.cell == geometry.decode(address)
    diagnosis = if condemned.has(frame) {
      :known_line
    } else {
      history.record(outcome.cell, report.at)
    }

    expect outcome.diagnosis == diagnosis

    endangered = run.endangered_by(outcome)
    if outcome.diagnosis is :line(line) {
      history.condemned.push(line)
      condemned.add_all(endangered)
    }

    in_use = run.frames_in_use()

    // A damaged frame always goes, and then the endangered ones do until the budget is spent.
    var gone = copy run.retired
    if report.severity == :uncorrectable { gone.add(frame) }
    expected = gone.size + min(endangered.difference(gone).size, max(setup.budget - gone.size, 0))
    run.follow(outcome)
    run.settle()
    expect run.retired.size == expected and run.retired.has_all(gone)
    expect endangered.has_all(run.retired.difference(gone))
    expect outcome.moved.all(move => not endangered.has(move.to))

    staying = run.pages.filter_map((page, owed) => {
      if endangered.has(try owed.frame) { page } else { none }
    })

    expect outcome.at_risk.sorted() == staying.sorted()

    // While a page that could be moved stays at risk, the budget isn't spent on empty frames.
    taken = run.faulty.union(run.retired).union(run.frames_in_use())
    if not staying.is_empty() and taken.size < setup.frame_count() {
      expect in_use.has_all(run.retired.difference(gone))
    }
  }
}

test "rescues and raises follow a plain plan, while tasks work and the memory fails" (seed: u32) {
  var rng = random.new(seed)
  setup = any_setup(each(Kind.all), edit rng)

  // A short budget leaves more pages at risk.
  var run = Run(Setup { ..setup, budget: setup.budget / 4 })
  for _ in 0..400 {
    match rng.below(100) {
      0..=11 => run.decay(edit rng)
      12..=14 => run.rescue(rng.below(6))
      15 | 16 => run.raise_budget(rng.below(7) - 1)
      else => run.request(edit rng)
    }

    expect run.machine.layer.pages_at_risk() == run.pages_at_risk()
  }

  run.check_owners()
  run.damage_every_page()
}

test "restarts give nobody stale data, while tasks share pages and the memory fails" (seed: u32) {
  var rng = random.new(seed)
  var run = Run(any_setup(each(Kind.all), edit rng))
  for _ in 0..400 {
    // Most of the work is on a few pages, so that they're shared, lost and restarted many times.
    task = Task(u32(rng.below(task_count)))
    page = Page(u32(rng.below(3)))
    match rng.below(100) {
      0..=3 => run.decay(edit rng)
      4..=7 => run.flip_and_scrub(page)
      8 | 9 => run.rescue(rng.below(6))
      10..=29 => run.restart(task, page, if rng.chance(0.5) { :stored } else { :zeros })
      30..=74 => run.use_page(task, page, edit rng)
      else => run.request(edit rng)
    }

    expect run.machine.layer.pages_at_risk() == run.pages_at_risk()
  }

  run.check_owners()
  run.damage_every_page()
}

test "a restart gives only the page's own save, however often its number is reused" (seed: u32) {
  var rng = random.new(seed)
  var run = Run(Setup { ..any_setup(:usual, edit rng), budget: 0 })
  for _ in 0..300 {
    task = Task(u32(rng.below(2)))
    match rng.below(20) {
      0 => run.machine.dram.is_store_down = rng.chance(0.3)
      1 | 2 => run.end_task(task)
      3..=5 => run.flip_and_scrub(0)
      6..=9 => run.restart(task, 0, if rng.chance(0.7) { :stored } else { :zeros })
      else => run.use_page(task, 0, edit rng)
    }
  }
}
