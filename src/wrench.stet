// A pretend wrench for the demo. It makes up noisy curves to suit the example plan's limits.
import random { Rng }
import ./curve { Sample }
import ./limits { Limits }

pub type Work = tighten | cross | strip | hit_again | loosen

// A point that the curve passes through, and how much the torque wobbles on the way there.
data Corner { angle: F64, torque: F64, noise: F64 = 0.3 }

const degrees_per_sample = 2.0

pub fn make_run(work: Work, limits: Limits, edit rng: Rng) -> List<Sample> {
  var samples: List<Sample> = [Sample { angle: 0, torque: 0 }]
  var from = Corner { angle: 0, torque: 0 }
  for to in corners(work, limits, edit rng) {
    steps = ((to.angle - from.angle).abs() / degrees_per_sample).ceil().to_int()
      else panic("the limits are finite")
    for step in 1..=steps {
      share = F64(step) / F64(steps)
      noise = between(-to.noise, to.noise, edit rng)
      (angle, torque) = (mix(from.angle, to.angle, share), mix(from.torque, to.torque, share))
      samples.push(
        Sample.rounded(angle, torque + noise) else panic("the example's limits are small")
      )
    }

    from = to
  }

  samples
}

fn corners(work: Work, limits: Limits, edit rng: Rng) -> List<Corner> {
  (snug, drag) = (F64(limits.seat_torque), F64(limits.max_drag) / 3.0)
  peak = mix(F64(limits.target_torque), F64(limits.max_torque), between(0.2, 0.6, edit rng))
  seat = mix(F64(limits.min_rundown), F64(limits.max_rundown), between(0.2, 0.6, edit rng))
  rise = mix(F64(limits.min_rise), F64(limits.max_rise), between(0.2, 0.95, edit rng))
  rundown: List<Corner> = [
    Corner { angle: 10, torque: drag },
    Corner { angle: seat - 24.0, torque: drag, noise: drag / 2.0 },
    Corner { angle: seat - 10.0, torque: snug / 2.0 },
    Corner { angle: seat, torque: snug },
  ]

  match work {
    :tighten => rundown + [Corner { angle: seat + rise, torque: peak }]
    :cross => [
      Corner { angle: 90, torque: drag },
      Corner { angle: 200, torque: snug * 1.5, noise: drag },
      Corner { angle: 380, torque: peak * 0.6, noise: drag * 2.0 },
      Corner { angle: 470, torque: peak, noise: drag },
    ]
    :strip => rundown + [
      Corner { angle: seat + rise * 0.9, torque: peak * 0.92 },
      Corner { angle: seat + rise * 1.1, torque: peak },
      Corner { angle: seat + rise * 1.3, torque: peak * 0.93 },
      Corner { angle: seat + rise * 1.7, torque: peak * 0.4, noise: drag },
      Corner { angle: seat + rise * 2.4, torque: peak * 0.25, noise: drag },
    ]
    :hit_again => [Corner { angle: 6, torque: peak }]
    // No bolt is further in than max_rundown.
    :loosen => [
      Corner { angle: -6, torque: -peak * 0.8 },
      Corner { angle: -rise, torque: -drag },
      Corner { angle: -F64(limits.max_rundown), torque: -drag / 2.0 },
    ]
  }
}

fn mix(from: F64, to: F64, share: F64) -> F64 { from + (to - from) * share }

fn between(low: F64, high: F64, edit rng: Rng) -> F64 { mix(low, high, rng.float()) }
