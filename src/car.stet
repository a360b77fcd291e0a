// One car: its bolts, its hold, and the record of its runs.
must only panic explicitly

import ./bolt { Bolt }
import ./judged { JudgedRun }

pub type Car {
  pub readonly id: Text,
  // There's one for each bolt in the plan, in the same order.
  pub readonly bolts: List<Bolt>,
  // Why the station can't vouch for this car, if it has lost track of what was done to it.
  pub readonly hold: Text? = none,
  // Every run that has ended, on any of its visits. The oldest is first.
  pub readonly runs: List<JudgedRun> = [],
}

pub fn Car.new(id: Str, required: Size) -> Car {
  claim result.bolts.size == required and result.accepted() == 0

  Car { id, bolts: List.filled(required, Bolt {}) }
}

pub fn Car.accepted(self) -> Size { @bolts.count(bolt => bolt.state is :passed(_)) }

pub fn Car.is_complete(self) -> Bool {
  claim result == (@hold is none and every bolt in @bolts { bolt.state is :passed(_) })

  @hold is none and @accepted() == @bolts.size
}

// Adds a run to the record, and leaves its bolt as the run did.
pub fn Car.add_run(edit self, take run: JudgedRun) {
  require run.bolt < @bolts.size

  claim @id == old @id and @hold == old @hold and @bolts.size == old @bolts.size
  claim every other in 0..@bolts.size { other == run.bolt or @bolts[other] == (old @bolts)[other] }

  // The count changes only as this bolt gains or loses its pass, and then by one.
  claim @accepted() - old @accepted() == match ((old @bolts)[run.bolt].state, run.outcome.state) {
    (:passed(_), :passed(_)) => 0
    (:passed(_), _) => -1
    (_, :passed(_)) => 1
    else => 0
  }

  @bolts[run.bolt] = run.outcome
  @runs.push(run)
}

pub fn Car.drop_curves(edit self) {
  for edit run in @runs { run.samples = none }
}

// The first reason is kept, since it says where the trouble began.
pub fn Car.put_on_hold(edit self, reason: Str) {
  claim @hold is not none and @id == old @id and @bolts == old @bolts

  if @hold is none { @hold = reason }
}
