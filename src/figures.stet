// What a tightening measured, and every limit that it broke. A shape names only the worst fault.
must only panic explicitly

import ./curve { Sample }
import ./limits { Degrees, Limits }
import ./rundown { Rundown }
import ./shape

// These have the plan's names, and are in the order that they're reported in.
pub type Limit =
  | target_torque
  | max_torque
  | min_rundown
  | max_rundown
  | max_drag
  | min_rise
  | max_rise
  | max_fall
  | min_final_slope

pub data Figures {
  // This includes the earlier pulls.
  rundown: Degrees,
  rise: Degrees,
  // The least angle in the whole rundown at which drag counts against it.
  first_drag: Degrees?,
  broken: List<Limit>,
}

// Only a forward run that seats beyond `rehit_angle` has a rundown and a rise to measure.
pub fn measure(limits: Limits, earlier: Rundown, samples: [Sample]) -> Figures? {
  seat = try curve.find_seat(samples, limits.seat_torque)
  to_seat = samples[seat].angle - samples[0].angle
  if to_seat <= limits.rehit_angle or shape.pulls_backward(limits, samples) { return none }

  rundown = earlier.turned + to_seat
  dragged = earlier.with_drag(limits, samples[..seat])
  first_drag = if dragged.drags_by(rundown - limits.seating_angle) {
    dragged.first_drag
  } else {
    none
  }

  rise = samples[seat..]
  (peak, length) = (curve.peak_torque(rise), curve.rise_angle(rise, limits.max_fall))
  broken = Limit.all.filter(limit => match limit {
    :target_torque => peak < limits.target_torque
    :max_torque => peak > limits.max_torque
    :min_rundown => rundown < limits.min_rundown
    :max_rundown => rundown > limits.max_rundown
    :max_drag => first_drag is not none
    :min_rise => length < limits.min_rise
    :max_rise => length > limits.max_rise
    :max_fall => curve.deepest_fall(rise, limits.play) > limits.max_fall
    :min_final_slope => {
      curve.final_slope(rise, limits.max_fall) is some(slope) and slope < limits.min_final_slope
    }
  })

  Figures { rundown, rise: length, first_drag, broken }
}

pub fn Figures.angles(self) -> Text { "rundown {@rundown}, rise {@rise}" }

// Names the broken limits, if there are any.
pub fn Figures.breaches(self) -> Text? {
  if @broken.is_empty() { return none }
  names = @broken.map(limit => match (limit, @first_drag) {
    (:max_drag, some(angle)) => "max_drag at {angle}"
    else => "{limit.name}"
  })

  "breaks {names.join(" ")}"
}
