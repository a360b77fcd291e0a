// What a bolt's earlier pulls add up to, when the operator let go before it seated.
must only panic explicitly

import ./curve { Sample }
import ./limits { AngleLimit, Degrees, Limits }

// The pulls are laid end to end, and both angles count from the start of the first.
pub data Rundown {
  turned: AngleLimit = 0,
  // The least angle at which the torque was above `max_drag`. Whether that's a fault depends on
  // where the bolt seats.
  first_drag: Degrees? = none,
}

pub fn Rundown.drags_by(self, angle: Degrees) -> Bool { @first_drag is some(at) and at <= angle }

// Says whether `whole` has all the turning of `earlier` and these samples, and neither forgets
// nor invents any drag.
pub spec fn adds_up(limits: Limits, earlier: Rundown, samples: [Sample], whole: Rundown) -> Bool {
  (any sample in samples {
    earlier.turned + sample.angle - samples[0].angle == whole.turned
  })
    and (every sample in samples {
      earlier.turned + sample.angle - samples[0].angle <= whole.turned
    })
    and (if earlier.first_drag is some(before) { whole.first_drag is some(at) and at <= before })
    and (every sample in samples {
      if sample.torque > limits.max_drag {
        whole.first_drag is some(at) and at <= earlier.turned + sample.angle - samples[0].angle
      }
    })
    and (whole.first_drag == earlier.first_drag or any sample in samples {
      sample.torque > limits.max_drag
        and whole.first_drag is some(at)
        and at == earlier.turned + sample.angle - samples[0].angle
    })
}

pub fn Rundown.with_pull(self, limits: Limits, samples: [Sample]) -> Rundown {
  require samples.size > 0
  require @turned + curve.turn(samples) <= limits.max_rundown
  claim adds_up(limits, self, samples, result)

  offset = @turned - samples[0].angle
  var whole = Rundown { ..self, turned: offset + curve.furthest_angle(samples) }
  for sample in samples {
    angle = offset + sample.angle
    if sample.torque > limits.max_drag and not whole.drags_by(angle) { whole.first_drag = angle }
  }

  whole
}
