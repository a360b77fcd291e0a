// A rundown in several pulls is judged as one. These tests go from the feed to the screen.
import ./curve { Sample }
import ./fixtures { dragging, finish, good_runs, on_b1, run_on, sampled_run_on, stop, through }
import ./limits { Angle, Degrees, Torque }
import ./screens { app_after, left, outcome, screen, screen_after }

const backing_out: List<(Int, Int)> = [(0, 0), (-5, -36), (-60, -1), (-1050, -1)]

test "a bolt that dragged in an earlier pull is crossed, until it's backed out" {
  expect outcome(on_b1(dragging)) is (:not_seated, :loose(_))
  lines = on_b1(dragging) + on_b1(finish(690))
  expect outcome(lines) == (:crossed, :failed(:crossed))
  expect outcome(lines + on_b1(backing_out) + on_b1(finish(690))) == (:good, :passed(0))
}

test "a free rundown passes in any number of pulls, whatever comes between them" {
  elsewhere = good_runs("B2") + "car V2\ncar V1\n"
  shifted = stop(300).map(((angle, torque)) => (angle + 5000, torque))
  earlier = each(on_b1(stop(600)), on_b1(stop(300)) + elsewhere + on_b1(shifted))
  expect outcome(earlier + on_b1(finish(390))) == (:good, :passed(0))
  expect screen(earlier + on_b1(finish(390))).contains("rundown 990°")
}

test "the whole rundown is held to its least and greatest angles" {
  expect outcome(on_b1(stop(300)) + on_b1(finish(240))).0 == :good
  expect outcome(on_b1(stop(300)) + on_b1(finish(239))).0 == :crossed
  expect outcome(on_b1(stop(900)) + on_b1(finish(540))).0 == :good
  expect outcome(on_b1(stop(900)) + on_b1(finish(541))).0 == :seated_late
  expect outcome(on_b1(stop(900)) + on_b1(stop(540))).0 == :not_seated
  expect outcome(on_b1(stop(900)) + on_b1(stop(541))).0 == :stripped
}

test "a pull doesn't count for another bolt or car, or after a loosening" {
  expect outcome(on_b1(stop(600)) + run_on("B2", finish(390))).0 == :crossed
  expect outcome(on_b1(stop(600)) + "car V2\n" + on_b1(finish(390))).0 == :crossed
  expect outcome(on_b1(stop(600)) + on_b1(backing_out) + on_b1(finish(390))).0 == :crossed
}

test "the seating angle can reach back into an earlier pull" {
  earlier = on_b1([(0, 0), (10, 1), (960, 1), (970, 5)])
  expect outcome(earlier + on_b1([(0, 0), (1, 5), (20, 8), (80, 48)])) == (:good, :passed(0))
}

test "an earlier pull's drag is spared only within the seating angle of the whole" {
  earlier = on_b1([(0, 0), (10, 1), (959, 1), (960, 5), (961, 1), (970, 1)])
  expect outcome(earlier + on_b1([(0, 0), (19, 8), (79, 48)])).0 == :good
  expect outcome(earlier + on_b1([(0, 0), (20, 8), (80, 48)])).0 == :crossed
}

test "a pull adds its furthest angle, though the wrench springs back" {
  expect screen(on_b1(stop(300) + [(298, 0)]) + on_b1(finish(240))).contains("rundown 540°")
}

test "nothing is carried before the first car, or on a bolt that's tight" {
  before = each("", "car V1\n" + on_b1(finish(990)), "car V1\n" + on_b1(finish(200)))
  expect screen_after(before + on_b1(stop(600)) + on_b1(finish(390))).contains("rundown 390°")
  expect screen_after(on_b1(stop(600)) + "car V1\n" + on_b1(finish(390))).contains("B1 Crossed")
}

test "a garbled pull fails the bolt, so its drag can't go unseen" {
  garbled = on_b1(stop(100)).replace("end", "5 4?\nend")
  expect outcome(on_b1(stop(300)) + garbled + on_b1(finish(690))).1 == :failed(:bad_data)
}

test "the rise has to come in one pull" {
  lines = on_b1(stop(600)) + on_b1([(0, 0), (360, 1), (390, 8), (420, 28)])
  expect outcome(lines).0 == :under_torque
  expect outcome(lines + on_b1([(0, 0), (1, 28), (30, 48)])).1 == :failed(:under_torque)
}

test "the whole rundown is shown while the wrench runs, and when the bolt is picked later" {
  expect screen(on_b1(stop(600)) + on_b1(stop(90)).replace("end\n", "")).contains("rundown 690°")
  lines = "car V1\n" + on_b1(stop(600)) + on_b1(finish(390)) + good_runs("B2")
  expect screen_after(lines, left).contains("rundown 990°")
}

test "a run that changes direction doesn't carry on from earlier pulls" {
  lines = on_b1(stop(600)) + on_b1(stop(100) + [(50, 1)])
  expect outcome(lines) == (:changed_direction, :failed(:changed_direction))
  expect screen(lines).contains("rundown 100°")
}

test "each pull is counted in the trends under its own name" {
  lines = "car V1\n" + on_b1(dragging) + on_b1(stop(300)) + on_b1(finish(390))
  counts = app_after(lines).station.history.trends().map(trend => (trend.pattern, trend.ages.size))
  expect counts == [(:fault(:crossed), 1), (:fault(:not_seated), 2)]
}

// What happens between one pull and the next.
type Interruption = nothing | barely_turn | other_bolt | other_car

fn lines_of(interruption: Interruption) -> Text {
  match interruption {
    :nothing => ""
    :barely_turn => on_b1([(0, 0)])
    :other_bolt => run_on("B2", dragging)
    :other_car => "car V2\n{on_b1(dragging)}car V1\n"
  }
}

type Seat = Int where 520 <= it <= 1456
type Lead = Int where 2 <= it <= 500
type Bump = Int where 3 <= it <= 7

type Pull = Int where 1 <= it <= 1440

// The operator lets go this far before the previous cut, counting back from the seat.
data Cut { pull: Pull, barely_turns: Bool, shift: i16, interruption: Interruption }
type Cuts = List<Cut> where it.size <= 6

test "a curve gets the same verdict and rundown, wherever it's cut into pulls" (
  seat: Seat,
  lead: Lead,
  bump: Bump,
  cuts: Cuts,
) {
  // There's a sample at each degree, and one of them, `lead` before the seat, may drag.
  var whole = through([(0, 1), (seat - 1, 1), (seat, 8), (seat + 60, 48)])
  whole[seat - lead].torque = Torque(bump)

  var later = "", start = seat, end = whole.size - 1
  for cut in cuts {
    // The last pull turns further than rehit_angle before it seats, or it would be a second hit.
    length = if cut.barely_turns { cut.pull % 16 } else { cut.pull }
    if length > start or (start == seat and length < 16) { continue }
    start -= length
    pull = whole[start..end + 1].map(sample => {
      Sample { ..sample, angle: Angle(sample.angle + Degrees(cut.shift)) }
    })

    later = lines_of(cut.interruption) + sampled_run_on("B1", pull) + later
    end = start
  }

  lines = sampled_run_on("B1", whole[..end + 1]) + later
  expect outcome(lines) == outcome(sampled_run_on("B1", whole))
  expect screen(lines).contains("rundown {seat}°")
}
