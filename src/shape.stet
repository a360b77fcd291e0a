// Compares a run's curve with the engineer's limits, and names its shape. The samples here are
// those that count, so kick.stet has already taken out the torque of the motor's kick.
must only panic explicitly

import ./curve { Sample }
import ./limits { Degrees, Limits }
import ./rundown { Rundown }

pub table Shape     | label: Str          | meaning: Str {
  good              | "Good"              | "It ran down, seated and rose within the limits."
  loosened          | "Loosened"          | "The wrench turned the bolt backward."
  barely_turned     | "Barely turned"     | "The wrench ran, but hardly moved the bolt."
  not_seated        | "Not seated"        | "The wrench stopped before the bolt seated."
  already_tight     | "Already tight"     | "This bolt had been tightened before."
  tightened_twice   | "Tightened twice"   | "The bolt was already tight, and was forced further."
  crossed           | "Crossed thread"    | "The bolt dragged or bound before it could seat."
  stripped          | "Stripped thread"   | "The bolt kept turning, but the torque gave way."
  seated_late       | "Seated late"       | "The rundown was too long. Is it the right bolt?"
  soft              | "Rise too soft"     | "It turned too far after it seated."
  stiff             | "Rise too stiff"    | "It turned too little after it seated."
  under_torque      | "Under torque"      | "The wrench stopped short of the target."
  over_torque       | "Over torque"       | "The torque went past its limit."
  changed_direction | "Changed direction" | "The wrench turned both ways in one run."
  bad_data          | "Bad data"          | "Samples were missing or couldn't be read."
}

// What has to be true of a curve that earns a pass, given its samples and the earlier pulls.
pub spec fn is_sound(limits: Limits, earlier: Rundown, samples: [Sample]) -> Bool {
  (any seat in 0..samples.size { seats_soundly_at(limits, earlier, samples, seat) })
    and (any sample in samples { sample.torque >= limits.target_torque })
    and (every sample in samples { sample.torque <= limits.max_torque })
    and has_no_gap(limits, samples)
    and not turns_back(limits, samples)
}

pub spec fn seats_at(limits: Limits, samples: [Sample], seat: Int) -> Bool {
  0 <= seat < samples.size
    and samples[seat].torque >= limits.seat_torque
    and every i in 0..seat { samples[i].torque < limits.seat_torque }
}

spec fn seats_soundly_at(limits: Limits, earlier: Rundown, samples: [Sample], seat: Int) -> Bool {
  seats_at(limits, samples, seat)
    and runs_down_freely(limits, earlier, samples, seat)
    and earlier.turned + samples[seat].angle - samples[0].angle <= limits.max_rundown
    and not rises_less_than(limits, samples[seat..], limits.min_rise)
    and not rises_more_than(limits, samples[seat..], limits.max_rise)
    and not is_stripping(limits, samples[seat..])
}

// Says whether the whole rundown was long enough, and had no drag before its `seating_angle`.
spec fn runs_down_freely(limits: Limits, earlier: Rundown, samples: [Sample], seat: Int) -> Bool {
  0 <= seat < samples.size
    and limits.min_rundown <= earlier.turned + samples[seat].angle - samples[0].angle
    and (if earlier.first_drag is some(at) {
      earlier.turned + samples[seat].angle - samples[0].angle - at < limits.seating_angle
    })
    and every sample in samples[..seat] {
      if sample.angle <= samples[seat].angle - limits.seating_angle {
        sample.torque <= limits.max_drag
      }
    }
}

// Neither of these counts the wrench's coasting.
pub spec fn rises_less_than(limits: Limits, rise: [Sample], angle: Degrees) -> Bool {
  every at in 0..rise.size {
    curve.has_dropped(rise, limits.max_fall, at) or rise[at].angle - rise[0].angle < angle
  }
}

pub spec fn rises_more_than(limits: Limits, rise: [Sample], angle: Degrees) -> Bool {
  any at in 0..rise.size {
    not curve.has_dropped(rise, limits.max_fall, at) and rise[at].angle - rise[0].angle > angle
  }
}

spec fn is_stripping(limits: Limits, rise: [Sample]) -> Bool {
  curve.gives_way(rise, limits.play, limits.max_fall)
    or curve.flattens(rise, limits.max_fall, limits.min_final_slope)
}

// Says whether the wrench ever went backward by more than its play.
pub spec fn turns_back(limits: Limits, samples: [Sample]) -> Bool {
  any j in 0..samples.size {
    any i in 0..j { samples[i].angle - samples[j].angle > limits.play }
  }
}

// Says whether a run went backward, as opposed to the wrench just springing back.
pub spec fn goes_backward(limits: Limits, samples: [Sample]) -> Bool {
  turns_back(limits, samples)
    or (any sample in samples { sample.torque <= -limits.seat_torque })
    or any sample in samples {
      samples[samples.size - 1].angle < samples[0].angle
        and sample.angle < samples[0].angle
        and sample.torque.abs() >= limits.seat_torque
    }
}

// Says whether the torque was there from the start, as it is on a bolt that's already tight.
pub spec fn starts_tight(limits: Limits, samples: [Sample]) -> Bool {
  any sample in samples {
    sample.torque >= limits.seat_torque and sample.angle - samples[0].angle <= limits.rehit_angle
  }
}

// Says whether a run has to pass, if its bolt is free.
pub spec fn earns_pass(limits: Limits, earlier: Rundown, samples: [Sample]) -> Bool {
  is_sound(limits, earlier, samples)
    and not goes_backward(limits, samples)
    and not starts_tight(limits, samples)
}

// Says whether a run is only part of a rundown, which the next run can carry on from.
spec fn is_pull(limits: Limits, earlier: Rundown, samples: [Sample]) -> Bool {
  is_forward_run(limits, samples)
    and (every sample in samples { sample.torque < limits.seat_torque })
    and stays_within(samples, limits.max_rundown - earlier.turned)
}

pub spec fn is_free_pull(limits: Limits, earlier: Rundown, samples: [Sample]) -> Bool {
  is_pull(limits, earlier, samples) and not stays_within(samples, limits.rehit_angle)
}

// Says whether a pull barely turned.
pub spec fn barely_turns(limits: Limits, earlier: Rundown, samples: [Sample]) -> Bool {
  is_pull(limits, earlier, samples) and stays_within(samples, limits.rehit_angle)
}

// Says whether the wrench hit a tight bolt, and neither forced it far nor stripped it.
pub spec fn is_harmless_hit(limits: Limits, samples: [Sample]) -> Bool {
  is_forward_run(limits, samples)
    and stays_within(samples, limits.rehit_angle)
    and (every sample in samples { sample.torque <= limits.max_torque })
    and any seat in 0..samples.size {
      seats_at(limits, samples, seat)
        and not curve.gives_way(samples[seat..], limits.play, limits.max_fall)
    }
}

// Says whether a seated bolt turned on beyond the play, and never reached the target.
pub spec fn is_weak_hit(limits: Limits, samples: [Sample]) -> Bool {
  (every sample in samples { sample.torque < limits.target_torque })
    and any seat in 0..samples.size {
      seats_at(limits, samples, seat) and rises_more_than(limits, samples[seat..], limits.play)
    }
}

// Says whether a run went backward, without tightening the bolt as well.
pub spec fn is_loosening(limits: Limits, samples: [Sample]) -> Bool {
  goes_backward(limits, samples) and stays_within(samples, limits.rehit_angle)
}

// Says whether a run has samples, with no gap between them, and doesn't go backward.
spec fn is_forward_run(limits: Limits, samples: [Sample]) -> Bool {
  samples.size > 0 and has_no_gap(limits, samples) and not goes_backward(limits, samples)
}

pub spec fn has_no_gap(limits: Limits, samples: [Sample]) -> Bool {
  every i in 1..samples.size { samples[i].angle - samples[i - 1].angle <= limits.max_step }
}

pub spec fn stays_within(samples: [Sample], turn: Degrees) -> Bool {
  every sample in samples { sample.angle - samples[0].angle <= turn }
}

// Says whether this name is true of a tightening that's neither crossed nor stripped.
spec fn describes_rise(
  limits: Limits,
  earlier: Rundown,
  samples: [Sample],
  seat: Int,
  name: Shape,
) -> Bool {
  0 <= seat < samples.size and match name {
    :over_torque => any sample in samples { sample.torque > limits.max_torque }
    :under_torque => every sample in samples { sample.torque < limits.target_torque }
    :soft => rises_more_than(limits, samples[seat..], limits.max_rise)
    :stiff => rises_less_than(limits, samples[seat..], limits.min_rise)
    :seated_late => earlier.turned + samples[seat].angle - samples[0].angle > limits.max_rundown
    :tightened_twice => starts_tight(limits, samples)
    else => name is :good
  }
}

// `earlier` is the part of the rundown that was done before this run.
pub fn judge(limits: Limits, earlier: Rundown, samples: [Sample]) -> Shape {
  // These are all the shapes that don't fail a bolt, apart from a loosening.
  claim (result is :good) == earns_pass(limits, earlier, samples)
  claim (result is :not_seated) == is_free_pull(limits, earlier, samples)
  claim (result is :barely_turned) == barely_turns(limits, earlier, samples)
  claim (result is :already_tight) == is_harmless_hit(limits, samples)

  claim (result is :loosened | :changed_direction) == goes_backward(limits, samples)
  claim (result is :loosened) == is_loosening(limits, samples)

  // A run that's called harmless never goes past the torque limit, or turns the bolt far.
  claim if result is :barely_turned | :already_tight {
    every sample in samples {
      sample.torque <= limits.max_torque and sample.angle - samples[0].angle <= limits.rehit_angle
    }
  }

  // A tightening that seats gets the name of what's wrong with it, and its thread comes first.
  claim every seat in 0..samples.size {
    if is_forward_run(limits, samples)
        and seats_at(limits, samples, seat)
        and samples[seat].angle - samples[0].angle > limits.rehit_angle {
      if not runs_down_freely(limits, earlier, samples, seat) {
        result is :crossed
      } else if is_stripping(limits, samples[seat..]) {
        result is :stripped
      } else {
        describes_rise(limits, earlier, samples, seat, result)
      }
    }
  }

  // A run that never seats, however short, is a stripped thread once the whole is too long.
  claim if is_forward_run(limits, samples)
      and every sample in samples { sample.torque < limits.seat_torque } {
    (result is :stripped) != stays_within(samples, limits.max_rundown - earlier.turned)
  }

  // A run that seats at once is a second hit, or it has stripped the thread.
  claim every seat in 0..samples.size {
    if is_forward_run(limits, samples)
        and seats_at(limits, samples, seat)
        and samples[seat].angle - samples[0].angle <= limits.rehit_angle {
      if curve.gives_way(samples[seat..], limits.play, limits.max_fall) {
        result is :stripped
      } else {
        result is :already_tight | :tightened_twice
      }
    }
  }

  if samples.is_empty() { return :bad_data }
  turn = curve.turn(samples)
  if is_backward_run(limits, samples) {
    return if turn <= limits.rehit_angle { :loosened } else { :changed_direction }
  }

  if curve.widest_step(samples) > limits.max_step { return :bad_data }
  seat =
    curve.find_seat(samples, limits.seat_torque) else return judge_not_seated(limits, earlier, turn)

  to_seat = samples[seat].angle - samples[0].angle
  if to_seat <= limits.rehit_angle { return judge_second_hit(limits, samples[seat..], turn) }

  rundown = earlier.turned + to_seat
  drag = curve.drag_up_to(samples[..seat], samples[seat].angle - limits.seating_angle)
  if rundown < limits.min_rundown or drag > limits.max_drag { return :crossed }
  if earlier.drags_by(rundown - limits.seating_angle) { return :crossed }

  rise = judge_rise(limits, samples[seat..])
  if rise is not :good { return rise }
  if rundown > limits.max_rundown { return :seated_late }

  // A last pull can seat just beyond `rehit_angle`, and slip back inside it while it's still tight.
  early_torque = curve.drag_up_to(samples[seat..], samples[0].angle + limits.rehit_angle)
  if early_torque >= limits.seat_torque { :tightened_twice } else { :good }
}

// A tight bolt can be cracked loose in less than the wrench's play, so torque counts too.
pub fn is_backward_run(limits: Limits, samples: [Sample]) -> Bool {
  require samples.size > 0

  start = samples[0].angle
  curve.longest_reversal(samples) > limits.play
    or samples.any(sample => sample.torque <= -limits.seat_torque)
    or (samples[samples.size - 1].angle < start
      and samples.any(sample => sample.angle < start and sample.torque >= limits.seat_torque))
}

// A bolt that spins for longer than any rundown has no thread left to grip.
fn judge_not_seated(limits: Limits, earlier: Rundown, turn: Degrees) -> Shape {
  if turn > limits.max_rundown - earlier.turned { return :stripped }
  if turn <= limits.rehit_angle { :barely_turned } else { :not_seated }
}

fn judge_second_hit(limits: Limits, rise: [Sample], turn: Degrees) -> Shape {
  require rise.size > 0

  if curve.deepest_fall(rise, limits.play) > limits.max_fall { return :stripped }
  if turn > limits.rehit_angle or curve.peak_torque(rise) > limits.max_torque {
    return :tightened_twice
  }

  :already_tight
}

// A second hit like this has moved a joint without showing that it's still tight.
pub fn rises_short_of_target(limits: Limits, samples: [Sample]) -> Bool {
  claim result == is_weak_hit(limits, samples)

  seat = curve.find_seat(samples, limits.seat_torque) else return false
  curve.rise_angle(samples[seat..], limits.max_fall) > limits.play
    and curve.peak_torque(samples) < limits.target_torque
}

// The rise begins with the sample at which the bolt seats.
fn judge_rise(limits: Limits, rise: [Sample]) -> Shape {
  require rise.size > 0

  // A thread that's giving way flattens the curve before it makes it fall.
  is_flattening =
    curve.final_slope(rise, limits.max_fall) is some(slope) and slope < limits.min_final_slope
  if is_flattening or curve.deepest_fall(rise, limits.play) > limits.max_fall { return :stripped }

  peak = curve.peak_torque(rise)
  length = curve.rise_angle(rise, limits.max_fall)
  if peak > limits.max_torque { return :over_torque }
  if length > limits.max_rise { return :soft }
  if peak < limits.target_torque { return :under_torque }
  if length < limits.min_rise { :stiff } else { :good }
}
