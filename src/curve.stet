// Measurements of one run of the wrench. Nothing here decides whether a run is good.
must only panic explicitly

import ./limits { Angle, Degrees, NewtonMeters, Torque, TorqueLimit }

// The angle grows as the bolt is tightened, and may start anywhere.
pub data Sample { angle: Angle, torque: Torque }

// Rounds both numbers to hundredths. Returns none if either is out of range.
pub fn Sample.rounded(angle: F64, torque: F64) -> Sample? {
  Sample {
    angle: try Angle.of(try Degrees.from_float(angle, :half_even)),
    torque: try Torque.of(try NewtonMeters.from_float(torque, :half_even)),
  }
}

// Returns the position of the sample at which the bolt seats.
pub fn find_seat(samples: [Sample], seat_torque: Torque) -> Size? {
  claim (result is none) == every sample in samples { sample.torque < seat_torque }
  claim if result is some(seat) {
    seat < samples.size
      and samples[seat].torque >= seat_torque
      and every i in 0..seat { samples[i].torque < seat_torque }
  }

  samples.find_where(sample => sample.torque >= seat_torque)
}

pub fn peak_torque(samples: [Sample]) -> Torque {
  require samples.size > 0
  claim every sample in samples { sample.torque <= result }
  claim any sample in samples { sample.torque == result }

  var peak = samples[0].torque
  for sample in samples { peak = max(peak, sample.torque) }
  peak
}

pub fn furthest_angle(samples: [Sample]) -> Angle {
  require samples.size > 0
  claim every sample in samples { sample.angle <= result }
  claim any sample in samples { sample.angle == result }

  var furthest = samples[0].angle
  for sample in samples { furthest = max(furthest, sample.angle) }
  furthest
}

// Returns how far a run got beyond its first angle.
pub fn turn(samples: [Sample]) -> Degrees {
  require samples.size > 0

  furthest_angle(samples) - samples[0].angle
}

// Returns how far a run ended ahead of its first angle, which is negative if it ended behind.
pub fn net_turn(samples: [Sample]) -> Degrees {
  require samples.size > 0

  samples[samples.size - 1].angle - samples[0].angle
}

// Returns the most that the wrench turned back from an angle that it had reached.
pub fn longest_reversal(samples: [Sample]) -> Degrees {
  require samples.size > 0
  claim every j in 0..samples.size {
    every i in 0..j { samples[i].angle - samples[j].angle <= result }
  }

  claim result == 0 or any j in 0..samples.size {
    any i in 0..j { samples[i].angle - samples[j].angle == result }
  }

  var furthest = samples[0].angle, longest: Degrees = 0
  for at, sample in samples {
    invariant every i in 0..at { samples[i].angle <= furthest }
    invariant furthest == samples[0].angle or any i in 0..at { samples[i].angle == furthest }

    furthest = max(furthest, sample.angle)
    longest = max(longest, furthest - sample.angle)
  }

  longest
}

// Returns the widest step forward from one sample to the next.
pub fn widest_step(samples: [Sample]) -> Degrees {
  claim every i in 1..samples.size { samples[i].angle - samples[i - 1].angle <= result }
  claim result == 0
    or any i in 1..samples.size { samples[i].angle - samples[i - 1].angle == result }

  var widest: Degrees = 0
  for i in 1..samples.size {
    widest = max(widest, samples[i].angle - samples[i - 1].angle)
  }

  widest
}

// Returns the most torque that it took to turn as far as this angle.
pub fn drag_up_to(samples: [Sample], angle: Degrees) -> Torque {
  claim every sample in samples {
    if sample.angle <= angle { sample.torque <= result }
  }

  claim result == 0 or any sample in samples { sample.angle <= angle and sample.torque == result }

  var drag: Torque = 0
  for sample in samples {
    if sample.angle <= angle { drag = max(drag, sample.torque) }
  }

  drag
}

// Says whether the torque ever drops more than `fall` below its highest so far, once the bolt has
// turned more than `play` beyond that high point. That covers dips before the peak too.
pub spec fn gives_way(samples: [Sample], play: Degrees, fall: NewtonMeters) -> Bool {
  any at in 0..samples.size {
    any high in 0..at {
      is_high_point(samples, high, at)
        and samples[at].angle - samples[high].angle > play
        and samples[high].torque - samples[at].torque > fall
    }
  }
}

// Says whether `high` is the first sample to have the most torque of those before `end`.
pub spec fn is_high_point(samples: [Sample], high: Int, end: Int) -> Bool {
  0 <= high < end <= samples.size
    and (every i in 0..high { samples[i].torque < samples[high].torque })
    and every i in 0..end { samples[i].torque <= samples[high].torque }
}

// Returns the furthest that the torque fell below its highest so far. A fall within `play` of that
// high point doesn't count, since it's the wrench pausing or letting go.
pub fn deepest_fall(samples: [Sample], play: Degrees) -> NewtonMeters {
  require samples.size > 0
  claim every fall: TorqueLimit { (result > fall) == gives_way(samples, play, fall) }

  var high = 0, deepest: NewtonMeters = 0
  for at in 1..samples.size {
    invariant is_high_point(samples, high, at)

    if samples[at].torque > samples[high].torque {
      high = at
    } else if samples[at].angle - samples[high].angle > play {
      deepest = max(deepest, samples[high].torque - samples[at].torque)
    }
  }

  deepest
}

// Says whether the torque at this sample is more than `fall` below an earlier one's.
pub spec fn has_dropped(rise: [Sample], fall: NewtonMeters, at: Int) -> Bool {
  0 <= at < rise.size and any i in 0..at { rise[i].torque - rise[at].torque > fall }
}

// Says whether `end` is the furthest sample at which the torque hasn't dropped.
pub spec fn ends_at(rise: [Sample], fall: NewtonMeters, end: Int) -> Bool {
  0 <= end < rise.size and not has_dropped(rise, fall, end) and every at in 0..rise.size {
    has_dropped(rise, fall, at) or rise[at].angle <= rise[end].angle
  }
}

// Returns how far a bolt turned after it seated. Once the torque is more than `fall` below its
// highest so far, the wrench is only coasting, so that doesn't count.
pub fn rise_angle(rise: [Sample], fall: TorqueLimit) -> Degrees {
  require rise.size > 0
  claim any end in 0..rise.size {
    ends_at(rise, fall, end) and result == rise[end].angle - rise[0].angle
  }

  var high = 0, end = 0
  for at in 1..rise.size {
    // So far, `high` has the most torque, and `end` is the furthest sample that isn't coasting.
    invariant 0 <= high < at and every i in 0..at { rise[i].torque <= rise[high].torque }
    invariant ends_at(rise[..at], fall, end)

    if rise[at].torque > rise[high].torque { high = at }
    if rise[high].torque - rise[at].torque <= fall and rise[at].angle > rise[end].angle { end = at }
  }

  rise[end].angle - rise[0].angle
}

// Says whether the torque grows by less than `slope` for each degree, from the sample before the
// last quarter of the rise to its end. What counts is the highest torque so far.
pub spec fn flattens(rise: [Sample], fall: NewtonMeters, slope: NewtonMeters) -> Bool {
  any end in 0..rise.size {
    ends_at(rise, fall, end) and any quarter in 1..rise.size {
      starts_last_quarter(rise, quarter, end) and any high in 0..quarter {
        every sample in rise {
          (sample.torque.units - rise[high].torque.units) * 100
            < slope.units * (rise[end].angle.units - rise[quarter - 1].angle.units)
        }
      }
    }
  }
}

// Says whether `quarter` is the first sample that's over 3/4 of the way to `end`.
spec fn starts_last_quarter(rise: [Sample], quarter: Int, end: Int) -> Bool {
  0 < quarter < rise.size
    and 0 <= end < rise.size
    and rise[0].angle < rise[end].angle
    and 4 * (rise[quarter].angle - rise[0].angle) > 3 * (rise[end].angle - rise[0].angle)
    and every i in 0..quarter {
      4 * (rise[i].angle - rise[0].angle) <= 3 * (rise[end].angle - rise[0].angle)
    }
}

// Returns the torque that each degree added over the last quarter of a rise, rounded down. It's
// none if the rise didn't turn at all.
pub fn final_slope(rise: [Sample], fall: TorqueLimit) -> NewtonMeters? {
  require rise.size > 0
  claim every least: TorqueLimit {
    (result is some(slope) and slope < least) == flattens(rise, fall, least)
  }

  length = rise_angle(rise, fall)
  end = rise[0].angle + length
  if length == 0 { return none }

  // The quarter begins when the wrench first gets there, though it may spring back out of it.
  quarter = rise.find_where(sample => (end - sample.angle) * 4 < length)
    else panic("the rise ends in its last quarter")

  // This is a high point and not one sample's torque, so that a pause can't pass for a climb.
  gain = peak_torque(rise) - peak_torque(rise[..quarter])
  span = end - rise[quarter - 1].angle
  NewtonMeters.units(gain.units * 100 / span.units)
}
