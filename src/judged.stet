// A run that has ended, as it was judged then.
must only panic explicitly

import ./bolt { Bolt, Run }
import ./curve { Sample }
import ./figures { Figures }
import ./kick
import ./limits { Limits, Torque }
import ./rundown { Rundown }
import ./shape { Shape }

pub data JudgedRun {
  // This is a position in the plan.
  bolt: Size,
  // That bolt, as the run left it.
  outcome: Bolt,
  shape: Shape,
  peak: Torque?,
  figures: Figures?,
  // The earlier pulls that it was judged with.
  earlier: Rundown,
  // This is none once the curve has been dropped to save memory.
  samples: List<Sample>?,
}

// Says whether this has the run's bolt and samples, and the rundown that it was judged with. Unless
// it's Bad data, its figures are those of its curve, with that rundown.
pub spec fn JudgedRun.describes(self, limits: Limits, before: Bolt, run: Run) -> Bool {
  @bolt == run.bolt
    and @samples == run.samples
    and @earlier == before.rundown()
    and @figures
      == if @shape is :bad_data {
        none
      } else {
        figures.measure(limits, @earlier, kick.removed(limits, run.samples))
      }
}

// Returns the peak to show. A loosening has none, and nor does a run that's all kick. One that's
// under way has no shape yet.
pub fn peak_of(limits: Limits, found: Shape?, samples: [Sample]) -> Torque? {
  counted = samples[kick.size(limits, samples)..]
  if counted.is_empty() or found == :loosened { none } else { curve.peak_torque(counted) }
}

pub fn heading(label: Str, peak: Torque?) -> Text {
  if peak is some(torque) { "{label}, peak {torque} Nm" } else { label }
}

pub fn JudgedRun.heading(self) -> Text { heading(@shape.label, @peak) }
