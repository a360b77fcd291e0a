// The motor's kick at the start of a forward run. A run is judged with that torque taken out.
must only panic explicitly

import ./curve { Sample }
import ./limits { Degrees, Limits }
import ./rundown { Rundown }
import ./shape

// Says whether the wrench had yet to turn this far, at this sample and at every earlier one.
spec fn is_before(samples: [Sample], angle: Degrees, at: Int) -> Bool {
  0 <= at < samples.size and every i in 0..=at { samples[i].angle - samples[0].angle < angle }
}

pub spec fn is_kick(limits: Limits, samples: [Sample], at: Int) -> Bool {
  is_before(samples, limits.start_angle, at)
    and not shape.goes_backward(limits, samples)
    and every i in 0..samples.size {
      if is_before(samples, limits.start_angle, i) { samples[i].torque < limits.target_torque }
    }
}

// Returns how many of a run's samples are the kick. A start that reaches the target is a hit on a
// tight bolt, and not a kick.
pub fn size(limits: Limits, samples: [Sample]) -> Size {
  claim result <= samples.size
  claim every at in 0..samples.size { (at < result) == is_kick(limits, samples, at) }

  count = count_before(samples, limits.start_angle)
  if samples[..count].any(sample => sample.torque >= limits.target_torque) { return 0 }
  if count > 0 and shape.is_backward_run(limits, samples) { 0 } else { count }
}

// Returns the samples as they count, which is with no torque in the kick.
pub fn removed(limits: Limits, samples: [Sample]) -> List<Sample> {
  claim result.size == samples.size
  claim every at in 0..samples.size {
    result[at].angle == samples[at].angle
      and result[at].torque == if is_kick(limits, samples, at) { 0 } else { samples[at].torque }
  }

  without_torque(samples, size(limits, samples))
}

// Returns the samples as they count in a rundown that carries on from `earlier`. A short pull that
// never settles can't be told from drag, so only the whole rundown's start is taken for its kick.
pub fn removed_from_pull(limits: Limits, earlier: Rundown, samples: [Sample]) -> List<Sample> {
  require samples.size > 0
  claim result.size == samples.size
  claim every at in 0..samples.size {
    is_ignored = if is_unsettled(limits, samples) {
      is_before(samples, limits.start_angle - earlier.turned, at)
    } else {
      is_kick(limits, samples, at)
    }

    result[at].angle == samples[at].angle
      and result[at].torque == if is_ignored { 0 } else { samples[at].torque }
  }

  furthest = curve.furthest_angle(samples)
  is_all_kick = furthest > samples[0].angle and size(limits, samples) == samples.size
  if is_all_kick
      and samples.any(sample => sample.angle == furthest and sample.torque > limits.max_drag) {
    return without_torque(samples, count_before(samples, limits.start_angle - earlier.turned))
  }

  removed(limits, samples)
}

// Says whether a run turned the bolt, was all kick, and still dragged at its furthest angle.
spec fn is_unsettled(limits: Limits, samples: [Sample]) -> Bool {
  is_kick(limits, samples, samples.size - 1) and any top in samples {
    top.angle > samples[0].angle
      and top.torque > limits.max_drag
      and every sample in samples { sample.angle <= top.angle }
  }
}

// Says whether the torque that seats the bolt was there in the kick already. The first sample that
// counts can be beyond `rehit_angle`, so the seat's angle may not show that the bolt was tight.
pub fn runs_into_seat(limits: Limits, samples: [Sample]) -> Bool {
  claim result == any at in 1..samples.size {
    is_kick(limits, samples, at - 1)
      and not is_kick(limits, samples, at)
      and samples[at - 1].torque >= limits.seat_torque
      and samples[at].torque >= limits.seat_torque
  }

  end = size(limits, samples)
  0 < end < samples.size and min(samples[end - 1].torque, samples[end].torque) >= limits.seat_torque
}

fn count_before(samples: [Sample], angle: Degrees) -> Size {
  samples.find_where(sample => sample.angle - samples[0].angle >= angle) else samples.size
}

fn without_torque(samples: [Sample], count: Size) -> List<Sample> {
  require count <= samples.size

  var counted = copy samples
  for at in 0..count { counted[at].torque = 0 }
  counted
}
