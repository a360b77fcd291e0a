// Curves and limits that several modules' tests share.
import ./curve { Sample }
import ./limits { Angle, Torque }

// Returns a sample for each degree along the straight lines through these (angle, torque) corners.
pub fn through(corners: [(Int, Int)]) -> List<Sample> {
  var samples = List<Sample>()
  for i, (angle, torque) in corners {
    if i > 0 {
      (from_angle, from_torque) = corners[i - 1]
      steps = (angle - from_angle).abs()
      for step in 1..steps {
        samples.push(Sample {
          angle: Angle(from_angle + step * (angle - from_angle).sign()),
          torque: Torque.units(from_torque * 100 + (torque - from_torque) * 100 * step / steps),
        })
      }
    }

    samples.push(Sample { angle: Angle(angle), torque: Torque(torque) })
  }

  samples
}
