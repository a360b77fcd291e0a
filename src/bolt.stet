// One bolt, and what a run of the wrench does to it. Only Bolt.judge decides that.
must only panic explicitly

import ./bolt_rules
import ./curve { Sample }
import ./kick
import ./limits { AngleLimit, Limits }
import ./rundown { Rundown }
import ./shape { Shape }

// A bolt is free in the first two states, and tight in the others.
pub type State =
  // It shows as untouched, though Barely turned runs may have begun its rundown.
  | untouched(Rundown)
  // It has been worked on, and is free to be tightened. The next run carries on from this rundown.
  | loose(Rundown)
  // Later runs, which are its second hits, have turned it this far in all.
  | passed(AngleLimit)
  // It has to be backed all the way out before it can pass.
  | failed(Shape)

pub data Bolt {
  state: State = :untouched(Rundown {}),
  // How far it's screwed in.
  depth: AngleLimit = 0,
}

// All that the wrench did from a `run` line to its `end`. `bolt` is a position in the plan.
pub data Run { bolt: Size, samples: List<Sample> = [], is_damaged: Bool = false }

// Says whether the bolt has been tightened, well or badly, since it was last free.
pub fn Bolt.is_tight(self) -> Bool { @state is :passed(_) | :failed(_) }

pub fn Bolt.needs_rework(self) -> Bool { @state is :loose(_) | :failed(_) }

pub fn Bolt.rundown(self) -> Rundown {
  claim if @state is :untouched(so_far) | :loose(so_far) {
    result == so_far
  } else {
    result.turned == 0 and result.first_drag is none
  }

  if @state is :untouched(so_far) | :loose(so_far) { so_far } else { Rundown {} }
}

// The name that a run is shown with, and its bolt as it leaves it.
pub data Verdict { shape: Shape, outcome: Bolt }

pub fn Bolt.judge(self, limits: Limits, run: Run) -> Verdict {
  // These three are the exact rules. The rest are plainer, and don't go by them.
  claim bolt_rules.is_outcome(limits, self, run, result.outcome)
  claim bolt_rules.moves(limits, self, run, result.outcome)
  claim bolt_rules.is_name(limits, self, run, result.outcome, result.shape)

  // A run is called Good exactly when it gives its bolt a pass, and only a harmless one leaves it.
  claim (result.shape is :good) == (@state is not :passed(_) and result.outcome.state is :passed(_))
  claim if result.outcome.state is :passed(_) {
    result.shape is :good | :barely_turned | :already_tight
  }

  // A failed bolt has the fault that this run is shown with, or the one that it had already.
  claim if result.outcome.state is :failed(fault) {
    result.shape == fault or @state == :failed(fault)
  }

  // A bad joint stays bad until it's backed all the way out.
  claim if @state is :failed(_) and (result.shape is not :loosened or result.outcome.depth > 0) {
    result.outcome.state is :failed(_)
  }

  // Only a run that goes backward frees a tight bolt, whose rundown then starts afresh. Any other
  // run that leaves its bolt free adds to the rundown or backs it off.
  claim if not result.outcome.is_tight() {
    whole = result.outcome.rundown()
    if @is_tight() {
      shape.goes_backward(limits, run.samples) and whole == Rundown {}
    } else if shape.goes_backward(limits, run.samples) {
      rundown.backs_off(limits, @rundown(), run.samples, whole)
    } else {
      bolt_rules.adds_pull(limits, @rundown(), run.samples, whole)
    }
  }

  samples = run.samples
  depth = @depth_after(limits, samples)
  if run.is_damaged {
    return Verdict { shape: :bad_data, outcome: Bolt { state: :failed(:bad_data), depth } }
  }

  counted = kick.removed(limits, samples)
  var found = shape.judge(limits, @rundown(), counted)
  if found is :good and kick.runs_into_seat(limits, samples) { found = :tightened_twice }

  (name, state): (Shape, State) = match (@state, found) {
    (:untouched(_) | :loose(_), :good) => (found, :passed(0))
    (:untouched(earlier) | :loose(earlier), :loosened) => back_off(limits, earlier, samples)
    (:untouched(earlier) | :loose(earlier), :barely_turned | :not_seated) => {
      whole = earlier.with_pull(limits, kick.removed_from_pull(limits, earlier, samples))
      is_untouched = @state is :untouched(_) and found is :barely_turned
      (found, if is_untouched { :untouched(whole) } else { :loose(whole) })
    }

    // Any loosening of a passed bolt counts as all the way out.
    (:passed(_), :loosened) => {
      return Verdict { shape: found, outcome: Bolt { state: :loose(Rundown {}), depth: 0 } }
    }
    (:passed(rehit), :barely_turned | :already_tight) => hit_again(limits, rehit, found, counted)
    // A whole good curve turns further than `rehit_angle`, since `min_rundown` is beyond that.
    (:passed(_), :good) => fail_as(:tightened_twice)

    (:failed(_), :loosened) => (found, if depth == 0 { :loose(Rundown {}) } else { @state })
    // Hitting a bad joint again mustn't hide what was wrong with it.
    (:failed(_), :good) => (:already_tight, @state)
    (:failed(_), :barely_turned | :not_seated | :already_tight | :tightened_twice) =>
      (found, @state)

    else => fail_as(found)
  }

  Verdict { shape: name, outcome: Bolt { state, depth } }
}

fn Bolt.depth_after(self, limits: Limits, samples: [Sample]) -> AngleLimit {
  if samples.is_empty() { return @depth }
  (@depth + curve.net_turn(samples)).clamp(0, limits.max_rundown)
}

fn fail_as(fault: Shape) -> (Shape, State) { (fault, :failed(fault)) }

// Judges the loosening of a free bolt. Its drag counts wherever it ends, so a gap could hide some.
// Unless it ends behind its start, it also adds to the rundown's length.
fn back_off(limits: Limits, earlier: Rundown, samples: [Sample]) -> (Shape, State) {
  require samples.size > 0

  if curve.widest_step(samples) > limits.max_step { return fail_as(:bad_data) }
  if curve.net_turn(samples) >= 0 and curve.turn(samples) > limits.max_rundown - earlier.turned {
    return fail_as(:stripped)
  }

  (:loosened, :loose(earlier.with_loosening(limits, samples)))
}

// Judges a run that's harmless by itself, on a passed bolt whose second hits add up to `rehit`.
fn hit_again(limits: Limits, rehit: AngleLimit, found: Shape, counted: [Sample]) -> (Shape, State) {
  require counted.size > 0

  total = rehit + curve.turn(counted)
  if total > limits.rehit_angle { return fail_as(:tightened_twice) }
  if shape.rises_short_of_target(limits, counted) { return fail_as(:under_torque) }
  (found, :passed(total))
}
