import ./fixtures { back, binds_early, finish, m10, numbered_plan, run_on, stop, through }
import ./rundown { Rundown }
import ./screens { app_after, states }
import ./shape { Shape }

// Returns a run that has this shape by itself. The harmless ones don't turn the bolt at all.
fn corners_of(wanted: Shape) -> List<(Int, Int)> {
  corners: List<(Int, Int)> = match wanted {
    :good => finish(990)
    :loosened => back(1440)
    :barely_turned => [(0, 0)]
    :not_seated => stop(300)
    :already_tight => [(0, 47)]
    :tightened_twice => [(0, 0), (5, 53)]
    :crossed => binds_early
    :stripped => stop(1450)
    else => panic("no test here needs {wanted}")
  }

  expect shape.judge(m10, Rundown {}, through(corners)) == wanted
  corners
}

// Returns a car with two bolts, after a run of each of these shapes on one of them.
fn car_after(runs: [(Size, Shape)]) -> Car {
  lines = runs.map(((at, wanted)) => run_on("B{at + 1}", corners_of(wanted))).join("")
  app_after("car V1\n{lines}", numbered_plan(2, per_row: 2)).station.listed_car("V1")
}

test "a car is complete when every bolt has passed" {
  expect not car_after([(0, :good)]).is_complete()
  expect car_after([(1, :good), (0, :good)]).is_complete()
}

test "a second good curve on one bolt doesn't count, and costs the first its pass" {
  car = car_after([(0, :good), (0, :good)])
  expect car.runs[1].shape == :tightened_twice
  expect states(car) == [:failed(:tightened_twice), :untouched(Rundown {})]
    and not car.is_complete()
}

test "a second hit leaves a pass alone, unless it forces the bolt" {
  expect car_after([(0, :good), (0, each(Shape.already_tight, Shape.barely_turned))]).bolts[0].state
    == :passed(0)
  expect car_after([(0, :good), (0, :tightened_twice)]).bolts[0].state == :failed(:tightened_twice)
}

test "a bolt that's tight without a pass needs rework" {
  expect states(car_after([(0, :good), (1, :already_tight)]))
    == [:passed(0), :failed(:already_tight)]
}

test "loosening withdraws a pass, which can be earned again" {
  expect states(car_after([(0, :good), (1, :good), (0, :loosened)]))
    == [:loose(Rundown {}), :passed(0)]
  expect car_after([(0, :good), (1, :good), (0, :loosened), (0, :good)]).is_complete()
}

test "a bad joint keeps its fault until it's backed out" {
  again = each(Shape.good, Shape.already_tight, Shape.tightened_twice, Shape.not_seated)
  expect car_after([(0, :crossed), (0, again)]).bolts[0].state == :failed(:crossed)
  expect car_after([(0, :crossed), (0, :stripped)]).bolts[0].state == :failed(:stripped)
  expect car_after([(0, :crossed), (0, :loosened), (0, :good)]).bolts[0].state == :passed(0)
}

test "a bolt that never seated can simply be run again" {
  expect car_after([(0, :not_seated), (0, :good)]).bolts[0].state == :passed(0)
}

test "a car on hold is never complete" {
  var car = car_after([(0, :good), (1, :good)])
  car.put_on_hold("first")
  car.put_on_hold("second")
  expect not car.is_complete() and car.hold == "first"
}
