// A run that has ended, as it was judged then.
must only panic explicitly

import ./bolt { Bolt }
import ./curve { Sample }
import ./figures { Figures }
import ./kick
import ./limits { Limits, Torque }
import ./rundown { Rundown }
import ./shape { Shape }

pub data JudgedRun {
  // This is a position in the plan.
  bolt: Size,
  // That bolt, as the run left it.
  outcome: Bolt,
  shape: Shape,
  peak: Torque?,
  figures: Figures?,
  // The earlier pulls that it was judged with.
  earlier: Rundown,
  // This is none once the curve has been dropped to save memory.
  samples: List<Sample>?,
}

// Returns the peak to show. A loosening has none, and nor does a run that's all kick. One that's
// under way has no shape yet.
pub fn peak_of(limits: Limits, found: Shape?, samples: [Sample]) -> Torque? {
  counted = samples[kick.size(limits, samples)..]
  if counted.is_empty() or found == :loosened { none } else { curve.peak_torque(counted) }
}

pub fn heading(label: Str, peak: Torque?) -> Text {
  if peak is some(torque) { "{label}, peak {torque} Nm" } else { label }
}

pub fn JudgedRun.heading(self) -> Text { heading(@shape.label, @peak) }
