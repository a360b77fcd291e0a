// All that the station knows. It follows from the plan and the feed's lines alone, so reading the
// feed again after a restart brings back the same screen.
must only panic explicitly

import ./bolt { Bolt, Run, Verdict }
import ./bolt_rules
import ./car { Car }
import ./feed { Event }
import ./figures
import ./judged { JudgedRun }
import ./kick
import ./plan { Plan }
import ./rundown { Rundown }
import ./shape
import ./trends { History }

// A complete car keeps its curves while it's one of this many latest to arrive.
const recent_cars = 500

pub type Station {
  pub readonly plan: Plan,
  pub readonly car: Car? = none,
  // The run that's under way.
  pub readonly run: Run? = none,
  // This counts on when the feed is replaced, so that no two runs have the same number.
  pub readonly runs_started: Int = 0,
  // This goes up when the feed is replaced.
  pub readonly feed_number: Int = 0,
  // The last run to end, on any car or none. It's a copy for the screen, which still draws it after
  // its car has left, and even after that car's record has lost its curves.
  pub readonly newest: JudgedRun? = none,
  // The last run on each bolt since this car arrived, or before the first car. These are copies for
  // the screen too, since a record has no runs from before the first car, doesn't mark where a
  // visit begins, and can be too long to search for every frame.
  pub readonly runs_by_bolt: Map<Size, JudgedRun> = Map(),
  pub readonly departed: Map<Text, Car> = Map(),
  // Every car's id, in the order that they last arrived.
  pub readonly arrivals: List<Text> = [],
  // The departed cars that weren't complete, in the order that they left.
  pub readonly unfinished_ids: List<Text> = [],
  pub readonly history: History = History.new(),
  pub readonly last_problem: Text? = none,
  line_count: Int = 0,
  // Every line that has been read, each with a line break after it.
  pub readonly transcript: ProofOnly<List<u8>> = proof_only([]),
}
  // Every car has exactly the plan's number of bolts.
  claim if @car is some(current) { current.bolts.size == @plan.bolts.size }
  claim every id, other in @departed { other.id == id and other.bolts.size == @plan.bolts.size }
  claim if @run is some(running) { running.bolt < @plan.bolts.size }
  // A car is either here or has left.
  claim if @car is some(current) { not @departed.has(current.id) }
  // The unfinished list has each car that left on hold or short of a pass, once, and no other.
  claim every id, other in @departed {
    @unfinished_ids.has(id)
      == (other.hold is not none or any bolt in other.bolts { bolt.state is not :passed(_) })
  }
  claim every id in @unfinished_ids { @departed.has(id) and @unfinished_ids.count_of(id) == 1 }
  // The list of arrivals has every car once, and ends with the one that's here.
  claim every id, _ in @departed { @arrivals.has(id) }
  claim every id in @arrivals {
    (@departed.has(id) or @car?.id == id) and @arrivals.count_of(id) == 1
  }
  claim @arrivals.last() == @car?.id
  // No method forgets a car, lifts its hold or changes the reason.
  claim every method { keeps_holds(old self, self) }

pub fn Station.new(take plan: Plan, runs_started: Int = 0, feed_number: Int = 0) -> Station {
  claim result.plan == plan
    and result.car is none
    and result.run is none
    and result.departed.is_empty()
    and result.transcript.size == 0

  Station { plan, runs_started, feed_number }
}

// A run that's under way may yet turn out to be a loosening.
pub fn Station.is_complete(self) -> Bool {
  // SPEC.md: A car is complete only with exactly the required number of accepted joints.
  claim result
    == (@car is some(current)
      and current.accepted() == @plan.bolts.size
      and current.hold is none
      and @run is none)

  @run is none and @car is some(current) and current.is_complete()
}

// Returns a bolt as the next run will find it. Nothing is carried before the first car.
pub fn Station.bolt_at(self, bolt: Size) -> Bolt {
  require bolt < @plan.bolts.size

  if @car is some(current) { current.bolts[bolt] } else { Bolt {} }
}

pub fn Station.find_car(self, id: Str) -> read Car? {
  claim result == @known_car(id)

  if @car is some(current) and current.id == id { return current }
  @departed.get(id)
}

pub fn Station.listed_car(self, id: Str) -> read Car {
  @find_car(id) else panic("a car that was listed is known until the feed is replaced")
}

// The car with this id, whether it's here or has left.
spec fn Station.known_car(self, id: Text) -> Car? {
  if @car is some(current) and current.id == id { current } else { @departed.get(id) }
}

spec fn keeps_holds(before: Station, after: Station) -> Bool {
  every id: Text {
    if before.known_car(id) is some(was) {
      after.known_car(id) is some(now) and (was.hold is none or now.hold == was.hold)
    }
  }
}

// Says whether a car is as it was, apart from curves that it has lost.
spec fn has_lost_curves(before: Car, after: Car) -> Bool {
  after.id == before.id
    and after.bolts == before.bolts
    and after.hold == before.hold
    and after.runs.size == before.runs.size
    and every at in 0..before.runs.size {
      after.runs[at] == JudgedRun { ..before.runs[at], samples: none }
    }
}

// Says whether 500 other cars have arrived since this one last did.
spec fn Station.is_old(self, id: Text) -> Bool {
  any at in 0..@arrivals.size - 500 { @arrivals[at] == id }
}

// Says whether this line begins another run or another car, so that a run under way has no end.
spec fn Station.is_interrupted_by(self, event: Event) -> Bool {
  @run is not none and (event is :run(_) or (event is :car(id) and @car?.id != id))
}

// Returns the run that this line ends, if it ends one. A run that's cut off counts as damaged.
spec fn Station.run_ended_by(self, event: Event) -> Run? {
  run = try @run
  if event is :end { return run }
  if @is_interrupted_by(event) { Run { ..run, is_damaged: true } } else { none }
}

// Says whether this line shows that lines were lost, or could have been about any bolt.
spec fn Station.is_lost_by(self, event: Event) -> Bool {
  @is_interrupted_by(event) or match event {
    :unreadable => true
    :sample(_) | :end => @run is none
    :run(name) => every bolt in @plan.bolts { bolt.name != name }
    :car(_) | :comment => false
  }
}

// Says whether `after` is the run that's under way once this line has been read.
spec fn Station.gathers(self, event: Event, after: Run?) -> Bool {
  if event is :run(name) {
    if after is some(run) {
      return @plan.bolts.get(run.bolt)?.name == name
        and run.samples.size == 0
        and not run.is_damaged
    }

    return every bolt in @plan.bolts { bolt.name != name }
  }

  before = @run else return after is none
  if event is :end or @is_interrupted_by(event) { return after is none }
  after is some(run)
    and run.bolt == before.bolt
    and run.is_damaged == (before.is_damaged or event is :unreadable)
    and if event is :sample(sample) {
      run.samples == before.samples + [sample]
    } else {
      run.samples == before.samples
    }
}

pub fn Station.read_line(edit self, line: [u8]) {
  // Apart from noting the line, it does just what `apply` does with the line's event.
  claim @transcript == old @transcript + line + ['\n']
  claim if Station { ..old self, line_count: @line_count, transcript: @transcript }.applied(
    feed.parse(line)
  ) returns next {
    identical(self, next)
  }

  @line_count += 1
  @transcript = proof_only(@transcript + line + ['\n'])
  @apply(feed.parse(line))
}

// A claim can't edit a station, so it calls this.
fn Station.applied(self, event: Event) -> Station {
  var next = copy self
  next.apply(event)
  next
}

// Its claims begin with two of SPEC.md's three rules, and Station.is_complete has the other. The
// rest say just what a line does: to the run, to the car that was here, and to the other cars.
fn Station.apply(edit self, event: Event) {
  spec ending = (old self).run_ended_by(event)

  // SPEC.md: Tightening a bolt that's already tight never advances the count, and loosening one
  // withdraws its pass.
  claim if ending is some(run) and old @car is some(before) {
    @known_car(before.id) is some(after)
      and (if before.bolts[run.bolt].is_tight() { after.accepted() <= before.accepted() })
      and if shape.goes_backward(@plan.bolts[run.bolt].limits, run.samples) {
        after.bolts[run.bolt].state is not :passed(_)
      }
  }

  // SPEC.md: Reaching the target is never enough. A bolt gains a pass only at the end of a sound,
  // undamaged run on it, while it was free.
  claim if old @car is some(before) and @car is some(after) and after.id == before.id {
    every at, bolt in before.bolts {
      if after.bolts[at].state is :passed(_) and bolt.state is not :passed(_) {
        ending is some(run)
          and run.bolt == at
          and bolt_rules.may_pass(@plan.bolts[at].limits, bolt, run)
      }
    }
  }

  // The run under way has the feed's samples, all of them and in order, and a garbled line marks it
  // for good.
  claim (old self).gathers(event, @run)

  // A run that ends becomes the newest, with the verdict that Bolt.judge gives it.
  claim if ending is some(run) {
    (limits, bolt) = (@plan.bolts[run.bolt].limits, (old self).bolt_at(run.bolt))
    @newest is some(ended)
      and Verdict { shape: ended.shape, outcome: ended.outcome } == bolt.judge(limits, run)
      and ended.describes(limits, bolt, run)
      and if event is :end { @runs_by_bolt.get(run.bolt) == ended }
  }

  // The car that was here gains that run in its record, and has its bolt as the run left it, even
  // as the car leaves. Nothing else changes its bolts or its record.
  claim if old @car is some(before) {
    @known_car(before.id) is some(after)
      and if ending is some(run) {
        @newest is some(ended)
          and after.runs == before.runs + [ended]
          and every at, bolt in before.bolts {
            after.bolts[at] == if at == run.bolt { ended.outcome } else { bolt }
          }
      } else {
        after.runs == before.runs and after.bolts == before.bolts
      }
  }

  // That car goes on hold exactly when the station loses track, even as it leaves.
  claim if old @car is some(before) {
    @known_car(before.id) is some(after)
      and (after.hold is not none) == (before.hold is not none or (old self).is_lost_by(event))
  }

  // Only a scan changes which car is here.
  claim @car?.id == if event is :car(id) { some(id) } else { old @car?.id }

  // A car that the station hasn't seen before starts with no passes, turning, hold or runs.
  claim if @car is some(after) and old @car?.id != after.id and not (old @departed).has(after.id) {
    after.accepted() == 0
      and after.hold is none
      and after.runs.is_empty()
      and every bolt in after.bolts { bolt.state == :untouched(Rundown {}) and bolt.depth == 0 }
  }

  // Every other car is just as it left, even as it comes back, except that an old and complete one
  // may lose its curves. Only a scan adds a car.
  claim every id: Text {
    if (old self).known_car(id) is some(before) {
      old @car?.id == id
        or @known_car(id) == before
        or (before.is_complete()
          and @is_old(id)
          and @known_car(id) is some(after)
          and has_lost_curves(before, after))
    } else {
      (@known_car(id) is not none) == (event == :car(id))
    }
  }

  claim @plan == old @plan and @transcript == old @transcript and @line_count == old @line_count

  match event {
    :car(id) => @arrive(id)
    :run(name) => @start_run(name)
    :sample(sample) => {
      edit run = @run else return @lose_track("a sample came outside any run")
      run.samples.push(sample)
    }
    :end => @finish_run(@run.take() else return @lose_track("a run ended that never began"))
    :comment => {}
    :unreadable => {
      @lose_track("it can't be read")
      if edit @run is some(run) { run.is_damaged = true }
    }
  }
}

// A second scan of the same car changes nothing, and a car that comes back carries on as it left.
fn Station.arrive(edit self, id: Str) {
  if @car is some(current) and current.id == id { return }
  @abandon_run()
  @change_car(id)
  @drop_old_curves()
}

fn Station.change_car(edit self, id: Str) {
  require @car?.id != id
  claim @car is some(current) and current.id == id

  // This car moves to the end of the arrivals, and the others keep their order.
  spec before = old @arrivals
  claim if before.find_last_where(other => other == id) is some(at) {
    @arrivals == before[..at] + before[at + 1..] + [Text(id)]
  } else {
    @arrivals == before + [Text(id)]
  }

  claim if old @car is some(leaving) {
    @arrivals.size >= 2 and @arrivals[@arrivals.size - 2] == leaving.id
  }

  claim every other: Text {
    (other == id and (old self).known_car(other) is none)
      or @known_car(other) == (old self).known_car(other)
  }

  if @car.take() is some(leaving) {
    if not leaving.is_complete() { @unfinished_ids.push(leaving.id) }
    @departed[leaving.id] = leaving
  }

  @runs_by_bolt.clear()
  if @departed.swap_remove(id) is some(returning) {
    @unfinished_ids.retain(other => other != id)
    @arrivals.remove(@arrivals.find_last_where(other => other == id) else panic("it has arrived"))
    @car = returning
  } else {
    @car = Car.new(id, @plan.bolts.size)
  }

  @arrivals.push(id)
}

// An arrival pushes at most one car out of the recent ones. That car can't change until it comes
// back, so this is the only time that it needs a look.
fn Station.drop_old_curves(edit self) {
  claim if @arrivals is [.., left, _] { @departed.get(left) == (old @departed).get(left) }
  claim every id: Text {
    @departed.get(id) == (old @departed).get(id)
      or (@is_old(id)
        and (old @departed).get(id) is some(before)
        and before.is_complete()
        and @departed.get(id) is some(after)
        and has_lost_curves(before, after))
  }

  id = @arrivals.get(@arrivals.size - 1 - recent_cars) else return

  // No car is listed twice, so this isn't the one that has just left.
  prove id != @arrivals[@arrivals.size - 2] by {
    if id == @arrivals[@arrivals.size - 2] {
      count_of_repeated(@arrivals, @arrivals.size - 1 - recent_cars, @arrivals.size - 2)
    }
  }

  if edit @departed.get(id) is some(aged) and aged.is_complete() { aged.drop_curves() }
}

fn Station.start_run(edit self, name: Str) {
  @abandon_run()
  bolt = @plan.find_bolt(name) else return @lose_track("the plan has no bolt {name}")
  @run = Run { bolt }
  @runs_started += 1
}

fn Station.finish_run(edit self, take run: Run) {
  require run.bolt < @plan.bolts.size

  limits = @plan.bolts[run.bolt].limits
  before = @bolt_at(run.bolt)
  Verdict { shape: found, outcome } = before.judge(limits, run)
  (earlier, counted) = (before.rundown(), kick.removed(limits, run.samples))
  @history.add(run.bolt, found, limits, counted)

  ended = JudgedRun {
    bolt: run.bolt,
    outcome,
    shape: found,
    peak: judged.peak_of(limits, found, run.samples),
    figures: if found is :bad_data { none } else { figures.measure(limits, earlier, counted) },
    earlier,
    samples: take run.samples,
  }

  if edit @car is some(current) { current.add_run(ended) }
  @runs_by_bolt[ended.bolt] = ended
  @newest = ended
}

// If a run has no end, lines were lost, and they may have held other runs.
fn Station.abandon_run(edit self) {
  run = @run.take() else return
  @finish_run(Run { ..run, is_damaged: true })
  @lose_track("the run before it never ended")
}

// Any bolt may have been loosened, or the next car may have arrived unseen.
fn Station.lose_track(edit self, reason: Str) {
  problem = "Feed line {@line_count}: {reason}"
  if edit @car is some(current) { current.put_on_hold(problem) }
  @last_problem = problem
}
