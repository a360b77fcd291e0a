// What a bolt's earlier pulls add up to, when the operator let go or backed off before it seated.
must only panic explicitly

import ./curve { Sample }
import ./limits { AngleLimit, Degrees, Limits }

// The pulls are laid end to end, and both angles count from the start of the first.
pub data Rundown {
  turned: AngleLimit = 0,
  // The least angle at which the torque was above `max_drag`. Whether that's a fault depends on
  // where the bolt seats.
  first_drag: Degrees? = none,
}

pub fn Rundown.drags_by(self, angle: Degrees) -> Bool { @first_drag is some(at) and at <= angle }

// Says whether `whole` has all the turning of `earlier` and these samples, and neither forgets
// nor invents any drag.
pub spec fn adds_up(limits: Limits, earlier: Rundown, samples: [Sample], whole: Rundown) -> Bool {
  (any sample in samples {
    earlier.turned + sample.angle - samples[0].angle == whole.turned
  })
    and (every sample in samples {
      earlier.turned + sample.angle - samples[0].angle <= whole.turned
    })
    and has_drag(limits, earlier, samples, whole, false)
}

// Says whether `whole` ends where this loosening left the bolt, and has forgotten only the drag
// that it backed over.
pub spec fn backs_off(limits: Limits, earlier: Rundown, samples: [Sample], whole: Rundown) -> Bool {
  samples is [first, ..]
    and whole.turned == max(earlier.turned - (first.angle - samples[samples.size - 1].angle), 0)
    and has_drag(limits, earlier, samples, whole, ends_behind(samples))
}

pub spec fn ends_behind(samples: [Sample]) -> Bool {
  samples is [first, .., last] and last.angle < first.angle
}

// Says whether a bolt that's backed off to here has left the drag at this angle behind.
pub spec fn Rundown.is_clear_of(self, angle: Degrees) -> Bool { @turned == 0 or angle >= @turned }

// Says whether `whole` has the first drag of `earlier` and these samples. If the bolt `is_backed`,
// that leaves out any that it's now clear of.
spec fn has_drag(
  limits: Limits,
  earlier: Rundown,
  samples: [Sample],
  whole: Rundown,
  is_backed: Bool,
) -> Bool {
  (if earlier.first_drag is some(before) and not (is_backed and whole.is_clear_of(before)) {
    whole.first_drag is some(at) and at <= before
  })
    and (every sample in samples {
      angle = earlier.turned + sample.angle - samples[0].angle
      if sample.torque > limits.max_drag and not (is_backed and whole.is_clear_of(angle)) {
        whole.first_drag is some(at) and at <= angle
      }
    })
    and if whole.first_drag is some(at) {
      not (is_backed and whole.is_clear_of(at))
        and (earlier.first_drag == at or any sample in samples {
          sample.torque > limits.max_drag and at == earlier.turned + sample.angle - samples[0].angle
        })
    }
}

pub fn Rundown.with_pull(self, limits: Limits, samples: [Sample]) -> Rundown {
  require samples.size > 0
  proved require @turned + curve.turn(samples) <= limits.max_rundown
  claim adds_up(limits, self, samples, result)

  Rundown { ..@with_drag(limits, samples), turned: @turned + curve.turn(samples) }
}

// This goes by where the run ends, so that rocking a bolt to and fro can't pass for a rundown.
pub fn Rundown.with_loosening(self, limits: Limits, samples: [Sample]) -> Rundown {
  require samples.size > 0
  require curve.net_turn(samples) < 0 or @turned + curve.net_turn(samples) <= limits.max_rundown
  claim backs_off(limits, self, samples, result)

  moved = curve.net_turn(samples)
  var whole = Rundown { ..@with_drag(limits, samples), turned: max(@turned + moved, 0) }
  if moved < 0 and whole.first_drag is some(at) and (whole.turned == 0 or at >= whole.turned) {
    whole.first_drag = none
  }

  whole
}

// Adds the drag of a run that carries on from here, but not its turning.
pub fn Rundown.with_drag(self, limits: Limits, samples: [Sample]) -> Rundown {
  require samples.size > 0
  claim has_drag(limits, self, samples, result, false)

  offset = @turned - samples[0].angle
  var whole = self
  for sample in samples {
    angle = offset + sample.angle
    if sample.torque > limits.max_drag and not whole.drags_by(angle) { whole.first_drag = angle }
  }

  whole
}
