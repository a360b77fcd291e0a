// A proof that the limits which a record names agree with the run's verdict.
import ./curve { Sample }
import ./figures
import ./limits { Limits }
import ./rundown { Rundown }
import ./shape

// The repair bay is never sent a failed tightening with no reason, or a good one with a fault. The
// one fault that breaks none of these limits is slipping back inside `rehit_angle`.
pub proof fn the_verdict_and_the_broken_limits_agree(
  limits: Limits,
  earlier: Rundown,
  samples: [Sample],
) {
  spec verdict = shape.judge(limits, earlier, samples)
  claim if figures.measure(limits, earlier, samples) is some(found) and verdict is not :bad_data {
    found.broken.is_empty() == (verdict is :good | :tightened_twice)
  }
}
