import ./plan { Plan }
import ./rundown { Rundown }
import ./shape { Shape }

table expected_shape(work: Work) -> Shape {
  :tighten   => :good
  :cross     => :crossed
  :strip     => :stripped
  :hit_again => :already_tight
  :loosen    => :loosened
}

test "the station recognizes each kind of work through the noise" (
  work: Work,
  seed: u64,
  bolt: u8,
) {
  limits = Plan.example().bolts[bolt % 8].limits
  var rng = random.new(seed)
  samples = make_run(work, limits, edit rng)
  expect shape.judge(limits, Rundown {}, samples) == expected_shape(work)

  // A wrench that only watched its target would pass every one of these.
  expect work is :loosen or curve.peak_torque(samples) >= limits.target_torque
}
