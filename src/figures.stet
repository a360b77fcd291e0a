// What a tightening measured, and every limit that it broke. A shape names only the worst fault.
must only panic explicitly

import ./curve { Sample }
import ./limits { Degrees, Limits }
import ./rundown { Rundown }
import ./shape

// These have the plan's names, and are in the order that they're reported in.
pub type Limit =
  | target_torque
  | max_torque
  | min_rundown
  | max_rundown
  | max_drag
  | min_rise
  | max_rise
  | max_fall
  | min_final_slope

pub data Figures {
  // This includes the earlier pulls.
  rundown: Degrees,
  rise: Degrees,
  // The least angle in the whole rundown at which drag counts against it.
  first_drag: Degrees?,
  broken: List<Limit>,
}

// Says whether the whole rundown has drag at this angle that counts against it.
spec fn drags_at(
  limits: Limits,
  earlier: Rundown,
  samples: [Sample],
  seat: Int,
  angle: Degrees,
) -> Bool {
  0 <= seat < samples.size
    and angle <= earlier.turned + samples[seat].angle - samples[0].angle - limits.seating_angle
    and (earlier.first_drag == angle or any sample in samples[..seat] {
      sample.torque > limits.max_drag and angle == earlier.turned + sample.angle - samples[0].angle
    })
}

// Says whether a run that seats here breaks this limit, as README.md describes it.
spec fn breaks(
  limits: Limits,
  earlier: Rundown,
  samples: [Sample],
  seat: Int,
  limit: Limit,
) -> Bool {
  if not 0 <= seat < samples.size { return false }
  whole = earlier.turned + samples[seat].angle - samples[0].angle
  match limit {
    :target_torque => every sample in samples { sample.torque < limits.target_torque }
    :max_torque => any sample in samples { sample.torque > limits.max_torque }
    :min_rundown => whole < limits.min_rundown
    :max_rundown => whole > limits.max_rundown
    :max_drag => (earlier.first_drag is some(at) and at <= whole - limits.seating_angle)
      or any sample in samples[..seat] {
        sample.torque > limits.max_drag
          and sample.angle <= samples[seat].angle - limits.seating_angle
      }
    :min_rise => shape.rises_less_than(limits, samples[seat..], limits.min_rise)
    :max_rise => shape.rises_more_than(limits, samples[seat..], limits.max_rise)
    :max_fall => curve.gives_way(samples[seat..], limits.play, limits.max_fall)
    :min_final_slope => curve.flattens(samples[seat..], limits.max_fall, limits.min_final_slope)
  }
}

// Only a forward run that seats beyond `rehit_angle` has a rundown and a rise to measure.
pub fn measure(limits: Limits, earlier: Rundown, samples: [Sample]) -> Figures? {
  claim (result is not none)
    == (not shape.goes_backward(limits, samples) and any seat in 0..samples.size {
      shape.seats_at(limits, samples, seat)
        and samples[seat].angle - samples[0].angle > limits.rehit_angle
    })

  claim every seat in 0..samples.size {
    if result is some(found) and shape.seats_at(limits, samples, seat) {
      found.rundown == earlier.turned + samples[seat].angle - samples[0].angle
        and found.rise == curve.rise_angle(samples[seat..], limits.max_fall)
        and every limit: Limit {
          found.broken.has(limit) == breaks(limits, earlier, samples, seat, limit)
        }
    }
  }

  // The angle that goes with `max_drag` is the least at which drag counts.
  claim every seat in 0..samples.size {
    if result is some(found) and shape.seats_at(limits, samples, seat) {
      (if found.first_drag is some(least) { drags_at(limits, earlier, samples, seat, least) })
        and every angle: Degrees {
          if drags_at(limits, earlier, samples, seat, angle) {
            found.first_drag is some(least) and least <= angle
          }
        }
    }
  }

  seat = try curve.find_seat(samples, limits.seat_torque)
  to_seat = samples[seat].angle - samples[0].angle
  if to_seat <= limits.rehit_angle or shape.is_backward_run(limits, samples) { return none }

  rundown = earlier.turned + to_seat
  dragged = earlier.with_drag(limits, samples[..seat])
  first_drag = if dragged.drags_by(rundown - limits.seating_angle) {
    dragged.first_drag
  } else {
    none
  }

  rise = samples[seat..]
  (peak, length) = (curve.peak_torque(rise), curve.rise_angle(rise, limits.max_fall))
  broken = Limit.all.filter(limit => match limit {
    :target_torque => peak < limits.target_torque
    :max_torque => peak > limits.max_torque
    :min_rundown => rundown < limits.min_rundown
    :max_rundown => rundown > limits.max_rundown
    :max_drag => first_drag is not none
    :min_rise => length < limits.min_rise
    :max_rise => length > limits.max_rise
    :max_fall => curve.deepest_fall(rise, limits.play) > limits.max_fall
    :min_final_slope => {
      curve.final_slope(rise, limits.max_fall) is some(slope) and slope < limits.min_final_slope
    }
  })

  Figures { rundown, rise: length, first_drag, broken }
}

pub fn Figures.angles(self) -> Text { "rundown {@rundown}, rise {@rise}" }

// Names the broken limits, if there are any.
pub fn Figures.breaches(self) -> Text? {
  if @broken.is_empty() { return none }
  names = @broken.map(limit => match (limit, @first_drag) {
    (:max_drag, some(angle)) => "max_drag at {angle}"
    else => "{limit.name}"
  })

  "breaks {names.join(" ")}"
}
