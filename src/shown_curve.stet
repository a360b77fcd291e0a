// Chooses the curve that the Station page draws. The diagram, the arrows and the demo go by it too.
import ./bolt { Run }
import ./judged { JudgedRun }
import ./station { Station }

pub type ShownCurve =
  // The wrench has never run.
  | nothing
  // The viewer picked this bolt, which has had no run on this car.
  | no_run_on(bolt: Size)
  | running(read Run)
  | this_visit(read JudgedRun)
  | earlier_visit(read JudgedRun)
  // The wrench has yet to run since this car arrived.
  | before_this_car(read JudgedRun)

// It's the newest run on the bolt that the viewer picked, or with no pick, the newest of all.
pub fn choose(station: Station, picked: Size?) -> ShownCurve {
  if station.run is some(run) and (picked is none or picked == run.bolt) { return :running(run) }
  if picked is some(bolt) {
    if station.runs_by_bolt.get(bolt) is some(last) { return :this_visit(last) }
    earlier = station.car?.runs.last_where(run => run.bolt == bolt) else return :no_run_on(bolt)
    return :earlier_visit(earlier)
  }

  newest = station.newest else return :nothing
  if station.runs_by_bolt.is_empty() { :before_this_car(newest) } else { :this_visit(newest) }
}

// Returns the bolt of this car that's on show.
pub fn ShownCurve.bolt(self) -> Size? {
  match self {
    :nothing | :before_this_car(_) => none
    :no_run_on(bolt) => bolt
    :running(run) => run.bolt
    :this_visit(run) | :earlier_visit(run) => run.bolt
  }
}
