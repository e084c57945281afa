test "as many frames are held back as the budget has left" {
  var frames = Frames(3, 1)
  expect frames.allocate(7) == Frame(0) and frames.allocate(8) == Frame(1)
  expect frames.allocate(9) is none
  frames.retire(0)
  expect frames.allocate(7) == Frame(2) and frames.allocate(9) is none
}

test "a faulty frame is handed out last, and a retired one never" {
  var frames = Frames(3, 0)
  frames.mark(0, :on_condemned_line)
  frames.retire(1)
  expect frames.allocate(7) == Frame(2) and frames.allocate(8) == Frame(0)
  expect frames.allocate(9) is none
}

type Few = u32 where it < 8
type Step = allocate(Few) | release(Few) | mark(Few, Health) | retire(Few)

test "it agrees with a plain record of each frame" (budget: Few, steps: List<Step>) {
  var frames = Frames(8, budget), retired = Set<Frame>(), held = Map<Frame, Page>()
  var marks = Set<(Frame, Health)>()
  for step in steps {
    free = List.filled_by(8, n => Frame(u32(n))).filter(f => not retired.has(f) and not held.has(f))
    match step {
      :allocate(page) => if frames.allocate(Page(page)) is some(frame) {
        expect free.has(frame) and free.size > Int(budget) - retired.size
        expect frames.health(frame) == :sound or free.all(f => frames.health(f) != :sound)
        held[frame] = Page(page)
      } else {
        expect free.size == max(Int(budget) - retired.size, 0)
      }
      :release(n) => if held.swap_remove(Frame(n)) is not none { frames.release(Frame(n)) }
      :mark(n, health) => {
        frames.mark(Frame(n), health)
        marks.add((Frame(n), health))
      }
      :retire(n) => if retired.add(Frame(n)) {
        frames.retire(Frame(n))
        _ = held.swap_remove(Frame(n))
      }
    }

    expect frames.retired_count == retired.size
    at_risk = held.keys().filter(f => frames.health(f) != :sound).sorted()
    expect frames.at_risk.list().map(n => Frame(u32(n))) == at_risk
    expect frames.at_risk_count == at_risk.size
    for n in 0..8 {
      frame = Frame(u32(n))
      expect frames.is_retired(frame) == retired.has(frame)
        and frames.holder(frame) == held.get(frame)
      expect frames.faulty_in_service.has(n)
        == (frames.health(frame) != :sound and not retired.has(frame))
      expect frames.health(frame) == (Health.all.last_where(h => marks.has((frame, h))) else :sound)
    }
  }
}
