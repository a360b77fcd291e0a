// Joints that must never pass, described without the rules that the station judges them by.
import ./curve { Sample }
import ./limits { Limits }
import ./rundown { Rundown }
import ./shape

// The bolt held some torque, and then turned on with much less. It may recover and reach any peak.
pub proof fn a_thread_that_slips_never_passes(
  limits: Limits,
  earlier: Rundown,
  samples: [Sample],
  held: Size,
  slipped: Size,
) {
  require held < slipped < samples.size
  require samples[held].torque >= limits.seat_torque
  require samples[held].torque - samples[slipped].torque > limits.max_fall
  require every i in 0..slipped {
    if samples[i].torque >= samples[held].torque {
      samples[slipped].angle - samples[i].angle > limits.play
    }
  }

  claim shape.judge(limits, earlier, samples) is not :good

  seat = curve.find_seat(samples, limits.seat_torque) else return
  rise = samples[seat..]
  top = curve.peak_torque(rise[..slipped - seat])
  high = rise.find_where(sample => sample.torque == top) else return
  prove curve.is_high_point(rise, high, slipped - seat)
  prove curve.gives_way(rise, limits.play, limits.max_fall)
}

// The bolt turned on for a quarter of the longest rise, and got no tighter.
pub proof fn a_thread_that_yields_never_passes(
  limits: Limits,
  earlier: Rundown,
  samples: [Sample],
  peak: Size,
  later: Size,
) {
  require limits.min_final_slope > 0 and peak < later < samples.size
  require every sample in samples { sample.torque <= samples[peak].torque }
  require every i in 0..=peak {
    4 * (samples[later].angle - samples[i].angle) >= limits.max_rise
  }

  claim shape.judge(limits, earlier, samples) is not :good
}
