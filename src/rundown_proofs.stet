// A proof that a rundown is judged as a whole, however many pulls it took, and however it was
// backed off (rule 7 in NOTES.md). Each run here is a pull or a loosening, and has its samples as
// they count, without the torque of its kick.
import ./curve { Sample }
import ./limits { Degrees, Limits }
import ./rundown { Rundown }
import ./shape

// Says whether `carried` has what a fresh bolt carried before each of these runs, and after the
// last. Bolt.judge proves each of these steps.
spec fn is_carried(limits: Limits, runs: [List<Sample>], carried: [Rundown]) -> Bool {
  carried.size == runs.size + 1 and carried[0] == Rundown {} and every at in 0..runs.size {
    if shape.goes_backward(limits, runs[at]) {
      rundown.backs_off(limits, carried[at], runs[at], carried[at + 1])
    } else {
      rundown.adds_up(limits, carried[at], runs[at], carried[at + 1])
    }
  }
}

spec fn is_backing_off(limits: Limits, run: [Sample]) -> Bool {
  shape.goes_backward(limits, run) and rundown.ends_behind(run)
}

// Says whether any sample of the first `count` runs dragged, up to this angle of the whole, and
// hasn't been backed over since.
spec fn dragged_by(
  limits: Limits,
  runs: [List<Sample>],
  carried: [Rundown],
  count: Int,
  angle: Degrees,
) -> Bool {
  count <= runs.size < carried.size and any at in 0..count {
    any sample in runs[at] {
      depth = carried[at].turned + sample.angle - runs[at][0].angle
      sample.torque > limits.max_drag and depth <= angle and every later in at..count {
        not (is_backing_off(limits, runs[later]) and carried[later + 1].is_clear_of(depth))
      }
    }
  }
}

// The last pull is good exactly when it's sound, given how far the others turned, and none of their
// samples dragged before the last `seating_angle` of the whole, unless that was backed over.
pub proof fn pulls_are_judged_as_one(
  limits: Limits,
  runs: [List<Sample>],
  carried: [Rundown],
  last: [Sample],
  seat: Size,
) {
  require is_carried(limits, runs, carried) and shape.seats_at(limits, last, seat)

  spec earlier = carried[runs.size]
  spec free_until = earlier.turned + last[seat].angle - last[0].angle - limits.seating_angle
  claim (shape.judge(limits, earlier, last) is :good)
    == (shape.earns_pass(limits, Rundown { turned: earlier.turned }, last)
      and not dragged_by(limits, runs, carried, runs.size, free_until))

  carries_all_drag(limits, runs, carried, runs.size, free_until)
}

proof fn carries_all_drag(
  limits: Limits,
  runs: [List<Sample>],
  carried: [Rundown],
  count: Size,
  angle: Degrees,
) {
  require is_carried(limits, runs, carried) and count <= runs.size
  claim (carried[count].first_drag is some(at) and at <= angle)
    == dragged_by(limits, runs, carried, count, angle)

  if count == 0 { return }
  carries_all_drag(limits, runs, carried, count - 1, angle)
  carries_all_drag(limits, runs, carried, count - 1, carried[count].turned - 0.01)
}
