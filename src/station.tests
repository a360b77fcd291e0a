import ./bolt { State }
import ./fixtures { back, complete_car, crossed, good_a, good_runs, loosening, run_on, second_hit }
import ./screens { app_after, read_lines, states }
import ./shape { Shape }

// This one reaches the A bolts' target.
const second_hit_a: List<(Int, Int)> = [(0, 0), (5, 95)]

fn Station.current(self) -> Car { @car else panic("there's no car") }

test "eight good runs on eight bolts complete the car" {
  expect app_after(complete_car("V1")).station.is_complete()
  expect not app_after("car V1\n" + good_runs("A1 A2 A3 A4 B1 B2 B3 B3")).station.is_complete()
}

test "each bolt is judged by its own limits" {
  expect app_after("car V1\n" + run_on("B1", good_a)).station.current().bolts[4].state
    == :failed(:over_torque)
}

test "a car stops being complete as soon as the wrench runs again" {
  expect not app_after(complete_car("V1") + "run A1\n").station.is_complete()
  expect app_after(complete_car("V1") + run_on("A1", second_hit_a)).station.is_complete()
  expect app_after(complete_car("V1") + run_on("A1", loosening)).station.current().accepted() == 7
}

test "a run before any car is judged, but counts for nothing" {
  expect app_after(good_runs("A1")).station.newest?.shape == :good
  expect app_after(good_runs("A1") + "car V1\n").station.current().accepted() == 0
}

test "scanning a car twice doesn't reset it, even during a run" {
  station =
    app_after("car V1\n" + good_runs("A1 A2").replace("run A2\n", "run A2\ncar V1\n")).station
  expect station.current().accepted() == 2 and station.departed.is_empty()
}

test "a car that leaves unfinished is listed until it comes back" {
  left = "car V1\n" + good_runs("A1") + run_on("A2", crossed) + complete_car("V2") + "car V3\n"
  expect app_after(left).station.unfinished_ids == ["V1"]
    and app_after(left).station.runs_by_bolt.is_empty()

  returned = app_after(left + "car V1\n").station
  expect states(returned.current())[..3] == [:passed(0), :failed(:crossed), :untouched(Rundown {})]
  expect returned.unfinished_ids == ["V3"]
}

test "a garbled sample fails its bolt, and puts the car on hold" {
  station =
    app_after(complete_car("V1") + run_on("A1", second_hit).replace("end", "5 4?\nend")).station
  expect station.current().bolts[0].state == :failed(:bad_data)
    and station.current().accepted() == 7
  expect station.current().hold is not none
}

test "trouble that could concern any bolt puts the car on hold" {
  station = app_after(complete_car("V1") + each("c@r V2\n", "1 2\n", "end\n", "run Z9\n")).station
  expect station.current().hold is not none and not station.is_complete()
}

test "a hold names its line, and stays with its own car" {
  station = app_after("car V1\n\nrun Z9\n0 0\nend\n" + complete_car("V2")).station
  expect station.departed.get("V1")?.hold == "Feed line 3: the plan has no bolt Z9"
  expect station.is_complete()
}

test "a good curve that never ends earns no pass" {
  station = app_after(
    "car V1\n" + good_runs("A1").replace("end\n", "") + each("run A2\n", "car V2\ncar V1\n")
  ).station
  expect station.current().bolts[0].state == :failed(:bad_data)
    and station.current().hold is not none
}

test "trends carry on from car to car" {
  lines = [1, 2, 3, 4].map(n => "car V{n}\n" + run_on("A3", crossed)).join("")
  trend = app_after(complete_car("V") + lines).station.history.trends()[0]
  expect trend.pattern == :fault(:crossed) and trend.is_rising() and trend.usual_bolt == 2
}

fn runs_of(car: Car) -> List<(Int, Shape, State)> {
  car.runs.map(run => (run.bolt, run.shape, run.outcome.state))
}

test "a car keeps the runs of all its visits, and no others" {
  first_visit = good_runs("A3") + "car V1\n" + run_on("A2", crossed)
  station =
    app_after(first_visit + "car V2\n{good_runs("A1")}car V1\n" + run_on("A2", back(400))).station
  expect runs_of(station.current())
    == [(1, :crossed, :failed(:crossed)), (1, :loosened, :loose(Rundown {}))]
  expect runs_of(station.departed["V2"]) == [(0, :good, :passed(0))]
}

test "a run that's cut off belongs to the car that it began on" {
  station = app_after("run A1\ncar V1\nrun A2\ncar V2\nrun A3\n").station
  expect runs_of(station.departed["V1"]) == [(1, :bad_data, :failed(:bad_data))]
  expect station.current().runs.is_empty()
}

// The model below is written from the rules in NOTES.md. It has two cars with two bolts left each.
type Work = tighten | cross | hit_again | loosen | back_out
data Step { is_second_car: Bool, is_second_bolt: Bool, work: Work }

test "the station agrees with a plain account of the bolts" (steps: List<Step>) {
  rest = good_runs("A3 A4 B1 B2 B3 B4")
  var station = app_after("car V1\n{rest}car V2\n{rest}").station
  var tight = Set<(Str, Str)>(), passes = Set<(Str, Str)>(), hits = Map<(Str, Str), Int>()
  var depths = Map<(Str, Str), Int>()
  for step in steps {
    id: Str = if step.is_second_car { "V2" } else { "V1" }
    bolt: Str = if step.is_second_bolt { "A2" } else { "A1" }
    corners = match step.work {
      :tighten => good_a
      :cross => crossed
      :hit_again => second_hit_a
      :loosen => loosening
      :back_out => back(1800)
    }

    read_lines(edit station, "car {id}\n{run_on(bolt, corners)}")

    is_loosened = step.work is :loosen | :back_out
    edit depth = depths.get_or_insert((id, bolt), 0)
    depth = (depth + corners[corners.size - 1].0).clamp(0, 1800)
    if is_loosened and passes.has((id, bolt)) { depth = 0 }

    if step.work is :tighten {
      if tight.has((id, bolt)) { passes.swap_remove((id, bolt)) } else { passes.add((id, bolt)) }
    }

    if step.work is :hit_again { hits.increment((id, bolt)) }
    if step.work is :cross or is_loosened or hits.get((id, bolt)) == 4 {
      passes.swap_remove((id, bolt))
    }

    if is_loosened { hits[(id, bolt)] = 0 } else { tight.add((id, bolt)) }
    if is_loosened and depth == 0 { tight.swap_remove((id, bolt)) }

    expected = 6 + passes.count(pass => pass.0 == id)
    expect station.current().accepted() == expected and station.is_complete() == (expected == 8)
  }
}
