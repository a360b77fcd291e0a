// What a run has to do to its bolt, written apart from the code. Bolt.judge is proved against this.
import ./bolt { Bolt, Run, State }
import ./curve { Sample }
import ./kick
import ./limits { AngleLimit, Limits }
import ./rundown { Rundown }
import ./shape { Shape }

// Says whether a run has all that it takes to give this bolt a pass.
pub spec fn may_pass(limits: Limits, before: Bolt, run: Run) -> Bool {
  counted = kick.removed(limits, run.samples)
  not run.is_damaged
    and not before.is_tight()
    and shape.is_sound(limits, before.rundown(), counted)
    and not shape.starts_tight(limits, counted)
    and not kick.runs_into_seat(limits, run.samples)
}

// Says whether this run leaves a bolt as far in as `after` is.
pub spec fn moves(limits: Limits, before: Bolt, run: Run, after: Bolt) -> Bool {
  first = run.samples.first() else return after.depth == before.depth
  if before.state is :passed(_) and not run.is_damaged and shape.is_loosening(limits, run.samples) {
    return after.depth == 0
  }

  turned = run.samples[run.samples.size - 1].angle - first.angle
  after.depth == min(max(before.depth + turned, 0), limits.max_rundown)
}

// Says whether this run may take a bolt from one state to the other.
pub spec fn is_outcome(limits: Limits, before: Bolt, run: Run, after: Bolt) -> Bool {
  (was, now) = (before.state, after.state)
  if run.is_damaged { return now == :failed(:bad_data) }

  (earlier, counted) = (before.rundown(), kick.removed(limits, run.samples))
  if shape.is_loosening(limits, run.samples) {
    if was is :failed(_) and after.depth > 0 { return now == was }
    if before.is_tight() { return now == :loose(Rundown {}) }
    if not shape.has_no_gap(limits, run.samples) { return now == :failed(:bad_data) }
    if not rundown.ends_behind(run.samples)
        and not shape.stays_within(run.samples, limits.max_rundown - earlier.turned) {
      return now == :failed(:stripped)
    }

    return now is :loose(whole) and rundown.backs_off(limits, earlier, run.samples, whole)
  }

  if shape.barely_turns(limits, earlier, counted) {
    if was is :passed(rehit) {
      return if shape.stays_within(run.samples, limits.rehit_angle - rehit) {
        adds_hit(rehit, run.samples, now)
      } else {
        now == :failed(:tightened_twice)
      }
    }

    return match (was, now) {
      (:untouched(_), :untouched(whole)) | (:loose(_), :loose(whole)) => {
        adds_pull(limits, earlier, run.samples, whole)
      }
      else => was is :failed(_) and now == was
    }
  }

  if shape.earns_pass(limits, earlier, counted) and not kick.runs_into_seat(limits, run.samples) {
    if was is :passed(_) { return now == :failed(:tightened_twice) }
    return now == if was is :failed(_) { was } else { :passed(0) }
  }

  if was is :untouched(_) | :loose(_) and shape.is_free_pull(limits, earlier, counted) {
    return now is :loose(whole) and adds_pull(limits, earlier, run.samples, whole)
  }

  if was is :failed(_) and shape.is_harmless_hit(limits, counted) { return now == was }
  if was is :passed(rehit) and shape.is_harmless_hit(limits, counted) {
    if not shape.stays_within(run.samples, limits.rehit_angle - rehit) {
      return now == :failed(:tightened_twice)
    }

    if shape.is_weak_hit(limits, counted) { return now == :failed(:under_torque) }
    return adds_hit(rehit, run.samples, now)
  }

  now is :failed(_)
}

// Says whether a run that leaves a bolt as `after` is may be shown under this name. That's its
// curve's name, apart from the exceptions here.
pub spec fn is_name(limits: Limits, before: Bolt, run: Run, after: Bolt, name: Shape) -> Bool {
  if run.is_damaged { return name is :bad_data }

  found = shape.judge(limits, before.rundown(), kick.removed(limits, run.samples))
  if found is :good {
    if before.state is :passed(_) or kick.runs_into_seat(limits, run.samples) {
      return name is :tightened_twice
    }

    if before.state is :failed(_) { return name is :already_tight }
  }

  // A run that's harmless by itself is named for the fault, if it fails its bolt.
  is_harmless = (before.state is :passed(_) and found is :barely_turned | :already_tight)
    or (not before.is_tight() and found is :loosened)
  name == if is_harmless and after.state is :failed(fault) { fault } else { found }
}

// Says whether `whole` is the rundown after this pull, with just the drag that counts.
pub spec fn adds_pull(limits: Limits, earlier: Rundown, samples: [Sample], whole: Rundown) -> Bool {
  samples.size > 0
    and rundown.adds_up(limits, earlier, kick.removed_from_pull(limits, earlier, samples), whole)
}

// Says whether a bolt still has its pass, with this run's turn added to its earlier second hits.
spec fn adds_hit(rehit: AngleLimit, samples: [Sample], after: State) -> Bool {
  after is :passed(total)
    and shape.stays_within(samples, total - rehit)
    and any sample in samples { sample.angle - samples[0].angle == total - rehit }
}
