// Backing off a bolt that's untouched or loose, which changes its rundown. These tests go from the
// feed to the screen.
import ./curve { Sample }
import ./fixtures { back, dragging, finish, on_b1, sampled_run_on, sparse_run_on, stop, through }
import ./limits { Degrees }
import ./screens { answer, expect_good, outcome, screen }

test "drag is forgotten only once it has been backed over" {
  (drag, last) = (on_b1(dragging), on_b1(finish(690)))
  expect outcome(drag + on_b1(back(each(3, 287))) + last).0 == :crossed
  expect_good(drag + on_b1(back(288)) + last, 702)
  expect_good(drag + on_b1(back(200)) + on_b1(back(900)) + last, 690)
}

test "backing off takes just its own angle off the rundown" {
  expect_good(on_b1(stop(600)) + on_b1(back(180)) + on_b1(finish(530)), 950)
  lines = on_b1(stop(900)) + on_b1(back(3))
  expect_good(lines + on_b1(finish(543)), 1440)
  expect outcome(lines + on_b1(finish(544))).0 == :seated_late
}

test "a loosening that doesn't end behind its start adds its drag" {
  lines = on_b1([(0, 0), (2, 7), (14, 7), (each(11, 0), 0)])
  expect outcome(lines) is (:loosened, :loose(_))
  expect outcome(lines + on_b1(finish(690))).0 == :crossed
}

test "a loosening that doesn't end behind its start adds as much as it ends ahead" {
  lines = on_b1(stop(600)) + on_b1([(0, 0), (14, 1), (11, 0)])
  expect screen(lines).contains("rundown 614°")
  expect_good(lines + on_b1(finish(390)), 1001)
}

test "rocking a bolt to and fro doesn't make up for a short rundown" {
  expect outcome(on_b1([(0, 0), (15, 1), (0, 0)]).repeat(30) + on_b1(finish(200))).0 == :crossed
}

test "a loosening that doesn't end behind its start is a stripped thread beyond max_rundown" {
  rocking = on_b1([(0, 0), (14, 1), (11, 0)])
  expect outcome(on_b1(stop(1426)) + rocking) is (:loosened, :loose(_))
  expect outcome(on_b1(stop(1427)) + rocking) == (:stripped, :failed(:stripped))
  expect outcome(on_b1(stop(1440)) + on_b1([(0, 0), (14, 1), (-1, 0)])).0 == :loosened
}

test "drag on the way forward again counts, though the run ends behind its start" {
  lines = on_b1(stop(600)) + on_b1(back(300) + [(-298, 7), (-3, 7)])
  expect outcome(lines + on_b1(finish(690))).0 == :crossed
}

test "a gap could hide drag, so a loosening that has one adds nothing to a pass" {
  gap = sparse_run_on("B1", "0 0, 14 1, 11 0")
  expect outcome(on_b1(stop(300)) + gap) == (:bad_data, :failed(:bad_data))
}

// Returns a run that goes back 300 degrees, and has one more sample, at this angle.
fn back_300_then(angle: Str) -> Text {
  on_b1([(0, 0), (-300, -1)]).replace("end", "{angle} 1\nend")
}

test "a forward gap is bad data, though the run ends behind its start" {
  lines = on_b1(stop(600)) + back_300_then(each("-1", "-289.99"))
  expect answer(lines) == "✗B1 Bad data, peak 1.00 Nm"
  expect outcome(lines + on_b1(finish(390))).1 is :failed(_)
}

test "a forward step of just max_step isn't a gap" {
  lines = on_b1(stop(600)) + back_300_then("-290")
  expect answer(lines) == "○B1 Loosened"
  expect_good(lines + on_b1(finish(680)), 990)
}

// The wrench turns to each of these angles, from where the run starts, and drags on the way or not.
type Reach = Int where -400 <= it <= 400
type Wiggle = Int where -20 <= it <= 15
type Move = turn(Reach, Bool) | barely_turn(Wiggle, Bool) | rock(Wiggle, Wiggle, Bool)
type Moves = List<Move> where it.size <= 8

// Only turning forward drags.
fn samples_of(move: Move) -> List<Sample> {
  (angles, drags): (List<Int>, Bool) = match move {
    :turn(to, drags) => ([0, to], drags)
    :barely_turn(to, drags) => ([0, to], drags)
    :rock(first, then, drags) => ([0, first, then], drags)
  }

  var samples = through(angles.map(angle => (angle, 1)))
  for at in 1..samples.size {
    if drags and samples[at].angle > samples[at - 1].angle { samples[at].torque = 6 }
  }

  samples
}

// A plain account of the bolt, which remembers every angle at which it dragged.
data Thread { depth: Degrees = 0, drags: List<Degrees> = [], is_stripped: Bool = false }

fn Thread.follow(edit self, samples: [Sample]) {
  (furthest, last) = (curve.furthest_angle(samples), samples[samples.size - 1].angle)
  is_loosening = curve.longest_reversal(samples) > 2
  is_backing_off = is_loosening and last < 0
  @is_stripped = not is_backing_off and @depth + furthest > 1440
  @drags += samples.filter(sample => sample.torque > 4).map(sample => @depth + sample.angle)

  // Going back within the play is just the wrench springing back.
  depth = max(@depth + if is_loosening { last } else { furthest }, 0)
  if is_backing_off { @drags.retain(angle => depth > 0 and angle < depth) }
  @depth = depth
}

type Depth = Int where 0 <= it <= 1440
type Seat = Int where 41 <= it <= 900

test "however a bolt is turned and backed off, it's judged by its depth and the drag that's left" (
  start: Depth,
  moves: Moves,
  seat: Seat,
) {
  var lines = "", thread = Thread {}
  for samples in [through([(0, 1), (start, 1)])] + moves.map(samples_of) {
    lines += sampled_run_on("B1", samples)
    thread.follow(samples)
    if thread.is_stripped {
      expect outcome(lines) == (:stripped, :failed(:stripped))
      return
    }
  }

  whole = thread.depth + Degrees(seat)
  is_crossed = whole < 540 or thread.drags.any(angle => angle <= whole - 30)
  lines += on_b1(finish(seat))
  expect outcome(lines).0
    == if is_crossed { :crossed } else if whole > 1440 { :seated_late } else { :good }
  expect screen(lines).contains("rundown {whole.to_int(:half_even)}°")
}
