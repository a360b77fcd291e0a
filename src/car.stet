// The bolts of one car, and how each run of the wrench changes them.
must only panic explicitly

import ./curve { Sample }
import ./judged { JudgedRun }
import ./kick
import ./limits { AngleLimit, Limits }
import ./rundown { Rundown }
import ./shape { Shape }

pub type Bolt =
  // It shows as untouched, though Barely turned runs may have begun its rundown.
  | untouched(Rundown)
  // It has been worked on, and is free to be tightened. The next run carries on from this rundown.
  | loose(Rundown)
  // Later runs, which are its second hits, have turned it this far in all.
  | passed(AngleLimit)
  // It has to be backed all the way out before it can pass.
  | failed(Shape)

pub const untouched: Bolt = :untouched(Rundown {})

// Says whether the bolt has been tightened, well or badly, since it was last free.
pub fn Bolt.is_tight(self) -> Bool { self is :passed(_) | :failed(_) }

pub fn Bolt.needs_rework(self) -> Bool { self is :loose(_) | :failed(_) }

pub fn Bolt.rundown(self) -> Rundown {
  claim if self is :untouched(so_far) | :loose(so_far) {
    result == so_far
  } else {
    result.turned == 0 and result.first_drag is none
  }

  if self is :untouched(so_far) | :loose(so_far) { so_far } else { Rundown {} }
}

// Names a run on this bolt, given all that the bolt has been through.
pub fn Bolt.judge(self, limits: Limits, samples: [Sample]) -> Shape {
  // Only a second hit, or a free bolt's loosening, can be renamed, and only as a fault.
  claim result == shape.judge(limits, @rundown(), kick.removed(limits, samples))
    or (self is :passed(_)
      and shape.is_harmless_hit(limits, kick.removed(limits, samples))
      and result is :tightened_twice | :under_torque)
    or (self is :passed(_)
      and shape.barely_turns(limits, @rundown(), kick.removed(limits, samples))
      and result is :tightened_twice)
    or (shape.earns_pass(limits, @rundown(), kick.removed(limits, samples))
      and kick.runs_into_seat(limits, samples)
      and result is :tightened_twice)
    or (not @is_tight() and shape.is_loosening(limits, samples) and result is :stripped | :bad_data)

  counted = kick.removed(limits, samples)
  found = shape.judge(limits, @rundown(), counted)
  if found is :good and kick.runs_into_seat(limits, samples) { return :tightened_twice }
  if found is :already_tight and self is :passed(rehit) {
    return shape.judge_hit_on_pass(limits, rehit, counted)
  }

  if found is :barely_turned and self is :passed(rehit) {
    if rehit + curve.turn(samples) > limits.rehit_angle { return :tightened_twice }
  }

  if found is :loosened and not @is_tight() {
    return shape.judge_free_loosening(limits, @rundown(), samples)
  }

  found
}

// Returns how far the bolt is in after a run, given its depth before and the run's shape.
pub fn Bolt.depth_after(
  self,
  limits: Limits,
  depth: AngleLimit,
  found: Shape,
  samples: [Sample],
) -> AngleLimit {
  if found is :loosened and self is :passed(_) { return 0 }
  if samples.is_empty() { return depth }
  (depth + curve.net_turn(samples)).clamp(0, limits.max_rundown)
}

table bolt_after(
  bolt: Bolt,
  whole: Rundown,
  rehit: AngleLimit,
  is_out: Bool,
  shape: Shape,
) -> Bolt {
  :failed(_)                 | _ | _ | false | :loosened                        => bolt
  _                          | _ | _ | _     | :loosened                        => :loose(whole)
  :untouched(_)              | _ | _ | _     | :barely_turned                   => :untouched(whole)
  :untouched(_) or :loose(_) | _ | _ | _     | :barely_turned or :not_seated    => :loose(whole)
  :untouched(_) or :loose(_) | _ | _ | _     | :good                            => :passed(0)
  :passed(_)                 | _ | _ | _     | :barely_turned or :already_tight => :passed(rehit)
  // Hitting a bad joint again mustn't hide what was wrong with it.
  :failed(_)                 | _ | _ | _     | :barely_turned or :already_tight or :tightened_twice or :not_seated => bolt
  _                          | _ | _ | _     | _                                => :failed(shape)
}

pub type Car {
  pub readonly id: Text,
  // There's one for each bolt in the plan, in the same order.
  pub readonly bolts: List<Bolt>,
  // How far each of those bolts is screwed in, whatever its state.
  pub readonly depths: List<AngleLimit>,
  // Why the station can't vouch for this car, if it has lost track of what was done to it.
  pub readonly hold: Text? = none,
  // Every run that has ended, on any of its visits. The oldest is first.
  pub readonly runs: List<JudgedRun> = [],
}
  claim @depths.size == @bolts.size

pub fn Car.new(id: Str, required: Size) -> Car {
  claim result.bolts.size == required and result.accepted() == 0

  Car { id, bolts: List.filled(required, untouched), depths: List.filled(required, AngleLimit(0)) }
}

pub fn Car.accepted(self) -> Size { @bolts.count(bolt => bolt is :passed(_)) }

pub fn Car.is_complete(self) -> Bool {
  claim result == (@hold is none and every bolt in @bolts { bolt is :passed(_) })

  @hold is none and @accepted() == @bolts.size
}

// Records a run on one bolt. Returns the shape to report, which is a second hit if the curve was
// good but the bolt was known to be tight. A bolt that's left free keeps `whole`, and one
// whose pass survives a second hit or a Barely turned run keeps `rehit`. The run has left it
// `depth` in.
pub fn Car.record(
  edit self,
  bolt: Size,
  shape: Shape,
  whole: Rundown,
  rehit: AngleLimit,
  depth: AngleLimit,
) -> Shape {
  require bolt < @bolts.size

  claim @id == old @id and @hold == old @hold and @bolts.size == old @bolts.size
  claim every other in 0..@bolts.size { other == bolt or @bolts[other] == (old @bolts)[other] }

  // The count goes up only for a good curve on a free bolt, and then by one.
  claim if shape is :good and (old @bolts)[bolt] is :untouched(_) | :loose(_) {
    @bolts[bolt] is :passed(_) and @accepted() == old @accepted() + 1
  } else {
    @accepted() <= old @accepted()
  }

  // A pass survives nothing but a harmless run.
  claim if @bolts[bolt] is :passed(_) { result is :good | :barely_turned | :already_tight }
  claim if shape is :loosened and (old @bolts)[bolt] is :passed(_) {
    @accepted() == old @accepted() - 1
  }

  // A bad joint stays bad until it's backed all the way out.
  claim if (old @bolts)[bolt] is :failed(_) and (shape is not :loosened or depth > 0) {
    @bolts[bolt] is :failed(_)
  }

  // A whole good curve turns further than `rehit_angle`, since `min_rundown` is beyond that.
  reported: Shape = match (@bolts[bolt], shape) {
    (:passed(_), :good) => :tightened_twice
    (:failed(_), :good) => :already_tight
    else => shape
  }

  @bolts[bolt] = bolt_after(@bolts[bolt], whole, rehit, depth == 0, reported)
  @depths[bolt] = depth
  reported
}

pub fn Car.keep_run(edit self, take run: JudgedRun) { @runs.push(run) }

pub fn Car.drop_curves(edit self) {
  for edit run in @runs { run.samples = none }
}

// The first reason is kept, since it says where the trouble began.
pub fn Car.put_on_hold(edit self, reason: Str) {
  claim @hold is not none and @id == old @id and @bolts == old @bolts

  if @hold is none { @hold = reason }
}
