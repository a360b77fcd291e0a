fn car_after(runs: [(Size, Shape)]) -> Car {
  var car = Car.new("A", 2)
  for (bolt, shape) in runs { _ = car.record(bolt, shape, Rundown {}, 0, 0) }
  car
}

test "a car is complete when every bolt has passed" {
  expect not car_after([(0, :good)]).is_complete()
  expect car_after([(1, :good), (0, :good)]).is_complete()
}

test "a second good curve on one bolt doesn't count, and costs the first its pass" {
  var car = car_after([(0, :good)])
  expect car.record(0, :good, Rundown {}, 0, 0) == :tightened_twice
  expect car.bolts == [:failed(:tightened_twice), :untouched(Rundown {})] and not car.is_complete()
}

test "a second hit leaves a pass alone, unless it forces the bolt" {
  expect car_after([(0, :good), (0, each(Shape.already_tight, Shape.barely_turned))]).bolts[0]
    == :passed(0)
  expect car_after([(0, :good), (0, :tightened_twice)]).bolts[0] == :failed(:tightened_twice)
}

test "a bolt that's tight without a pass needs rework" {
  expect car_after([(0, :good), (1, :already_tight)]).bolts == [:passed(0), :failed(:already_tight)]
}

test "loosening withdraws a pass, which can be earned again" {
  expect car_after([(0, :good), (1, :good), (0, :loosened)]).bolts
    == [:loose(Rundown {}), :passed(0)]
  expect car_after([(0, :good), (1, :good), (0, :loosened), (0, :good)]).is_complete()
}

test "a bad joint keeps its fault until it's backed out" {
  again = each(Shape.good, Shape.already_tight, Shape.tightened_twice, Shape.not_seated)
  expect car_after([(0, :crossed), (0, again)]).bolts[0] == :failed(:crossed)
  expect car_after([(0, :crossed), (0, :stripped)]).bolts[0] == :failed(:stripped)
  expect car_after([(0, :crossed), (0, :loosened), (0, :good)]).bolts[0] == :passed(0)
}

test "a bolt that never seated can simply be run again" {
  expect car_after([(0, :not_seated), (0, :good)]).bolts[0] == :passed(0)
}

test "a car on hold is never complete" {
  var car = car_after([(0, :good), (1, :good)])
  car.put_on_hold("first")
  car.put_on_hold("second")
  expect not car.is_complete() and car.hold == "first"
}
