// Proofs about what taking the kick out of a run can't hide.
import ./bolt_rules
import ./curve { Sample }
import ./kick
import ./limits { Limits }
import ./rundown { Rundown }
import ./shape

// An engineer who sets no start_angle gets none of the kick's rules.
pub proof fn no_start_angle_changes_nothing(limits: Limits, earlier: Rundown, samples: [Sample]) {
  require limits.start_angle == 0 and samples.size > 0

  claim kick.size(limits, samples) == 0 and kick.removed(limits, samples) == samples
  claim kick.removed_from_pull(limits, earlier, samples) == samples
  claim not kick.runs_into_seat(limits, samples)
}

// The wrench has turned `start_angle`, at this sample or an earlier one, whatever it did in
// between.
pub proof fn no_torque_is_ignored_after_start_angle(
  limits: Limits,
  earlier: Rundown,
  samples: [Sample],
  reached: Size,
  at: Size,
) {
  require reached <= at < samples.size
  require samples[reached].angle - samples[0].angle >= limits.start_angle

  claim kick.size(limits, samples) <= at and kick.removed(limits, samples)[at] == samples[at]
  claim kick.removed_from_pull(limits, earlier, samples)[at] == samples[at]
}

// A motor's kick can't tighten a bolt, so torque like this always counts. If it comes before
// `start_angle`, all of that run's torque does.
pub proof fn torque_at_the_target_is_never_ignored(
  limits: Limits,
  earlier: Rundown,
  samples: [Sample],
  at: Size,
) {
  require at < samples.size and samples[at].torque >= limits.target_torque

  claim kick.size(limits, samples) <= at and kick.removed(limits, samples)[at] == samples[at]
  claim kick.removed_from_pull(limits, earlier, samples)[at] == samples[at]
  claim if every i in 0..=at { samples[i].angle - samples[0].angle < limits.start_angle } {
    kick.size(limits, samples) == 0
      and kick.removed(limits, samples) == samples
      and kick.removed_from_pull(limits, earlier, samples) == samples
      and not kick.runs_into_seat(limits, samples)
  }
}

// Taking the kick out can't disguise a loosening, or make one up.
pub proof fn the_kick_never_hides_a_loosening(limits: Limits, earlier: Rundown, samples: [Sample]) {
  require samples.size > 0

  spec is_backward = shape.goes_backward(limits, samples)
  claim if is_backward { kick.removed(limits, samples) == samples }
  claim shape.goes_backward(limits, kick.removed(limits, samples)) == is_backward
  claim shape.goes_backward(limits, kick.removed_from_pull(limits, earlier, samples)) == is_backward
}

// A bolt still dragged where a pull left it, beyond the start of its rundown. However short that
// pull was, the next one starts with the drag on record.
pub proof fn short_pulls_never_hide_steady_drag(
  limits: Limits,
  earlier: Rundown,
  samples: [Sample],
  top: Size,
  whole: Rundown,
) {
  require top < samples.size and every sample in samples { sample.angle <= samples[top].angle }
  require samples[top].angle > samples[0].angle and samples[top].torque > limits.max_drag
  require bolt_rules.adds_pull(limits, earlier, samples, whole)
    and whole.turned >= limits.start_angle

  claim whole.drags_by(whole.turned)
}
