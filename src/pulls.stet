// A proof that a rundown is judged as a whole, however many pulls it took, and however it was
// nudged or backed off (rule 7 in NOTES.md). Here a loosening counts as one of the pulls,
// and each pull has its samples as they count, without the torque of its kick.
import ./curve { Sample }
import ./limits { Degrees, Limits }
import ./rundown { Rundown }
import ./shape

// Says whether `carried` has what a fresh bolt carried before each of these pulls, and after the
// last. Station.apply proves each of these steps.
spec fn is_carried(limits: Limits, pulls: [List<Sample>], carried: [Rundown]) -> Bool {
  carried.size == pulls.size + 1 and carried[0] == Rundown {} and every at in 0..pulls.size {
    if shape.goes_backward(limits, pulls[at]) {
      rundown.backs_off(limits, carried[at], pulls[at], carried[at + 1])
    } else {
      rundown.adds_up(limits, carried[at], pulls[at], carried[at + 1])
    }
  }
}

spec fn is_backing_off(limits: Limits, pull: [Sample]) -> Bool {
  shape.goes_backward(limits, pull) and rundown.ends_behind(pull)
}

// Says whether any sample of the first `count` pulls dragged, up to this angle of the whole, and
// hasn't been backed over since.
spec fn dragged_by(
  limits: Limits,
  pulls: [List<Sample>],
  carried: [Rundown],
  count: Int,
  angle: Degrees,
) -> Bool {
  count <= pulls.size < carried.size and any at in 0..count {
    any sample in pulls[at] {
      depth = carried[at].turned + sample.angle - pulls[at][0].angle
      sample.torque > limits.max_drag and depth <= angle and every later in at..count {
        not (is_backing_off(limits, pulls[later]) and carried[later + 1].is_clear_of(depth))
      }
    }
  }
}

// The last pull is good exactly when it's sound, given how far the others turned, and none of their
// samples dragged before the last `seating_angle` of the whole, unless that was backed over.
pub proof fn pulls_are_judged_as_one(
  limits: Limits,
  pulls: [List<Sample>],
  carried: [Rundown],
  last: [Sample],
  seat: Size,
) {
  require is_carried(limits, pulls, carried) and shape.seats_at(limits, last, seat)

  spec earlier = carried[pulls.size]
  spec free_until = earlier.turned + last[seat].angle - last[0].angle - limits.seating_angle
  claim (shape.judge(limits, earlier, last) is :good)
    == (shape.earns_pass(limits, Rundown { turned: earlier.turned }, last)
      and not dragged_by(limits, pulls, carried, pulls.size, free_until))

  carries_all_drag(limits, pulls, carried, pulls.size, free_until)
}

proof fn carries_all_drag(
  limits: Limits,
  pulls: [List<Sample>],
  carried: [Rundown],
  count: Size,
  angle: Degrees,
) {
  require is_carried(limits, pulls, carried) and count <= pulls.size
  claim (carried[count].first_drag is some(at) and at <= angle)
    == dragged_by(limits, pulls, carried, count, angle)

  if count == 0 { return }
  carries_all_drag(limits, pulls, carried, count - 1, angle)
  carries_all_drag(limits, pulls, carried, count - 1, carried[count].turned - 0.01)
}
