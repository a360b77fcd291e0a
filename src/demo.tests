import ./plan { Plan }
import ./rundown { Rundown }
import ./screens { states }

type Bench { app: App, demo: Demo, session: ui.Session = ui.Session.new((80, 24)) }

fn Bench.new() -> Bench {
  var app = App { ..App.new(Plan.example()), link: :live }
  demo = Demo.start(edit app.station)
  Bench { app, demo }
}

// Types the keys, lets the last run end, and returns the car.
fn Bench.press(edit self, keys: Str) -> Car {
  @session.send_keys(keys)
  _ = @session.render((edit provider) => with ui.View = edit provider { @demo.show(edit @app) })
  @demo.finish_run(edit @app.station)
  current_car(@app.station)
}

test "the demo opens with a trend and an unfinished car to look at" {
  station = Bench.new().app.station
  trend = station.history.trends()[0]
  expect trend.is_rising()
    and trend.pattern == :fault(:crossed)
    and trend.usual_bolt == troubled_bolt
  expect not station.unfinished_ids.is_empty() and station.last_problem is none
}

test "each key does its work on the bolt that a person would expect" {
  var bench = Bench.new()
  expect states(bench.press("thxs"))[..4]
    == [:passed(6), :failed(:crossed), :failed(:stripped), :untouched(Rundown {})]
  expect states(bench.press("lt"))[..4]
    == [:passed(6), :failed(:crossed), :passed(0), :untouched(Rundown {})]
  bench.app.pick_next(-1)
  expect bench.press("ltttttt").is_complete()
  expect bench.press("t").accepted() == 8
  expect bench.press("n").accepted() == 0
}

test "one loosening frees a failed bolt, however far in it is" {
  var bench = Bench.new()
  expect states(bench.press(each("x", "s", "thhh", "s" + "h".repeat(100))))[0] is :failed(_)
  expect states(bench.press("l"))[0] == :loose(Rundown {})
}

test "left alone, the demo finishes cars" {
  var bench = Bench.new()
  for _ in 0..3000 { bench.demo.advance(edit bench.app.station) }
  expect bench.demo.car_number > earlier_cars + 2 and bench.app.station.last_problem is none
}
