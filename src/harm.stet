// Proofs that bad joints never pass, described without the rules that the station judges them by.
import ./bolt { Bolt, Run }
import ./bolt_rules
import ./curve { Sample }
import ./limits { Limits, TorqueLimit }
import ./rundown { Rundown }
import ./shape

// The bolt held some torque, and then turned on with much less. It may recover and reach any peak.
pub proof fn a_thread_that_slips_never_passes(
  limits: Limits,
  earlier: Rundown,
  samples: [Sample],
  held: Size,
  slipped: Size,
) {
  require held < slipped < samples.size
  require samples[held].torque >= limits.seat_torque
  require samples[held].torque - samples[slipped].torque > limits.max_fall
  require every i in 0..slipped {
    if samples[i].torque >= samples[held].torque {
      samples[slipped].angle - samples[i].angle > limits.play
    }
  }

  claim shape.judge(limits, earlier, samples) is not :good

  seat = curve.find_seat(samples, limits.seat_torque) else return
  rise = samples[seat..]
  top = curve.peak_torque(rise[..slipped - seat])
  high = rise.find_where(sample => sample.torque == top) else return
  prove curve.is_high_point(rise, high, slipped - seat)
  prove curve.gives_way(rise, limits.play, limits.max_fall)
}

// The bolt turned on for a quarter of the longest rise, and got no tighter. It wasn't just the
// wrench coasting, since the torque held, or it turned further than the play.
pub proof fn a_thread_that_yields_never_passes(
  limits: Limits,
  earlier: Rundown,
  samples: [Sample],
  peak: Size,
  later: Size,
) {
  require limits.min_final_slope > 0 and peak < later < samples.size
  require every sample in samples { sample.torque <= samples[peak].torque }
  require every i in 0..=peak {
    4 * (samples[later].angle - samples[i].angle) >= limits.max_rise
  }

  require samples[peak].torque - samples[later].torque <= limits.max_fall
    or every i in 0..=peak { samples[later].angle - samples[i].angle > limits.play }

  claim shape.judge(limits, earlier, samples) is not :good

  seat = curve.find_seat(samples, limits.seat_torque) else return
  rise = samples[seat..]

  // Either the thread gave way, or the whole last quarter of the rise came after its peak.
  if samples[peak].torque - samples[later].torque > limits.max_fall {
    high = rise.find_where(sample => sample.torque == samples[peak].torque) else return
    prove curve.is_high_point(rise, high, later - seat)
  } else {
    length = curve.rise_angle(rise, limits.max_fall)
    slope = curve.final_slope(rise, limits.max_fall)
    prove length > limits.max_rise or slope == 0
  }
}

// The wrench let go, and turned on with much less torque than it had reached.
pub proof fn coasting_never_counts_as_rise(limits: Limits, rise: [Sample], peak: Size, end: Size) {
  require peak < end <= rise.size
  require every sample in rise[end..] { rise[peak].torque - sample.torque > limits.max_fall }

  spec fall = limits.max_fall
  claim curve.rise_angle(rise, fall) == curve.rise_angle(rise[..end], fall)
  claim every least: TorqueLimit {
    curve.flattens(rise, fall, least) == curve.flattens(rise[..end], fall, least)
  }
}

// Adds up how far each of these runs got beyond its start, in hundredths of a degree.
spec fn total_turn(runs: [Run]) -> Int {
  last = runs.last() else return 0
  total_turn(runs[..runs.size - 1])
    + if last.samples.size > 0 { curve.turn(last.samples).units } else { 0 }
}

// A bolt had a pass before each of these runs, and after the last. Bolt.judge proves each step.
pub proof fn a_passed_bolt_never_turns_beyond_the_limit(
  limits: Limits,
  runs: [Run],
  bolts: [Bolt],
) {
  require bolts.size == runs.size + 1 and every bolt in bolts { bolt.state is :passed(_) }
  require every at in 0..runs.size {
    bolt_rules.is_outcome(limits, bolts[at], runs[at], bolts[at + 1])
  }

  claim total_turn(runs) <= limits.rehit_angle.units
  claim bolts[runs.size].state is :passed(total) and total_turn(runs) <= total.units

  if runs.size > 0 {
    a_passed_bolt_never_turns_beyond_the_limit(limits, runs[..runs.size - 1], bolts[..runs.size])
  }
}

// Returns how far these runs turned their bolt forward in all, in hundredths of a degree.
spec fn net_turn_of(runs: [Run]) -> Int {
  last = runs.last() else return 0
  net_turn_of(runs[..runs.size - 1])
    + if last.samples.size > 0 { curve.net_turn(last.samples).units } else { 0 }
}

// A bolt had failed before each of these runs. If the last one ends that, the bolt is only loose,
// and has been turned back by as far as it was in. That count can start partway, because a stripped
// bolt spins without going further in. Bolt.judge proves each step.
pub proof fn a_failed_bolt_is_freed_only_by_backing_out(
  limits: Limits,
  runs: [Run],
  bolts: [Bolt],
) {
  require bolts.size == runs.size + 1
  require bolts[0].depth <= limits.max_rundown and bolts[0].state is :failed(_)
  require every at in 0..runs.size {
    bolts[at].state is :failed(_)
      and bolt_rules.moves(limits, bolts[at], runs[at], bolts[at + 1])
      and bolt_rules.is_outcome(limits, bolts[at], runs[at], bolts[at + 1])
  }

  claim bolts[runs.size].state is :failed(_)
    or (bolts[runs.size].state == :loose(Rundown {}) and bolts[runs.size].depth == 0)
  claim any from in 0..=runs.size {
    bolts[0].depth.units + net_turn_of(runs) - net_turn_of(runs[..from])
      <= bolts[runs.size].depth.units
  }

  if runs.size > 0 {
    last = runs.size - 1
    a_failed_bolt_is_freed_only_by_backing_out(limits, runs[..last], bolts[..runs.size])
  }
}

// A free bolt turned forward between two samples, further than anyone could see what it did.
// Whatever else that run does, nothing is built on it.
pub proof fn unseen_turning_never_leads_to_a_pass(
  limits: Limits,
  before: Bolt,
  run: Run,
  after: Bolt,
  at: Size,
) {
  require not before.is_tight() and bolt_rules.is_outcome(limits, before, run, after)
  require 0 < at < run.samples.size
  require run.samples[at].angle - run.samples[at - 1].angle > limits.max_step

  claim after.state is :failed(_)
}
