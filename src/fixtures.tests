// Curves and limits that several modules' tests share.
import ./curve { Sample }
import ./limits { Angle, Limits, Torque }

pub const m10 = Limits {
  seat_torque: 8,
  target_torque: 45,
  max_torque: 52,
  min_rundown: 540,
  max_rundown: 1440,
  max_drag: 4,
  seating_angle: 30,
  min_rise: 40,
  max_rise: 80,
  max_fall: 4,
  min_final_slope: 0.2,
  rehit_angle: 15,
  play: 2,
  max_step: 10,
}

// Returns a sample for each degree along the straight lines through these (angle, torque) corners.
pub fn through(corners: [(Int, Int)]) -> List<Sample> {
  var samples = List<Sample>()
  for i, (angle, torque) in corners {
    if i > 0 {
      (from_angle, from_torque) = corners[i - 1]
      steps = (angle - from_angle).abs()
      for step in 1..steps {
        samples.push(Sample {
          angle: Angle(from_angle + step * (angle - from_angle).sign()),
          torque: Torque.units(from_torque * 100 + (torque - from_torque) * 100 * step / steps),
        })
      }
    }

    samples.push(Sample { angle: Angle(angle), torque: Torque(torque) })
  }

  samples
}
