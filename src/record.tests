import ./curve { Sample }
import ./fixtures {
  back, complete_car, dragging, finish, good_runs, loosening, on_b1, sampled_run_on, stop, the_rest,
  through,
}
import ./limits { Angle }
import ./screens { app_after }

fn report_on(id: Str, app: App) -> List<Text> {
  car = app.station.find_car(id) else panic("there's no car {id}")
  report(app, car).lines().map(line => Text(line))
}

// Returns V1's report, after these lines on it.
fn report_after(lines: Str) -> List<Text> { report_on("V1", app_after("car V1\n{lines}")) }

test "drag that was backed over breaks nothing" {
  expect report_after(on_b1(dragging) + on_b1(back(288)) + on_b1(finish(690)))[3..]
    == ["○B1 Loosened", "✓B1 Good, peak 48.00 Nm, rundown 702.00, rise 60.00"]
}

test "a run names every limit that it broke" {
  expect report_after(on_b1(stop(170) + [(200, 8), (290, 40)])).last()
    == "✗B1 Crossed thread, peak 40.00 Nm, rundown 200.00, rise 90.00, "
      + "breaks target_torque min_rundown max_rise"

  peaked = stop(960) + [(990, 8), (1030, 48)]
  expect report_after(on_b1(peaked + [(1060, 30)])).last()
    == "✗B1 Stripped thread, peak 48.00 Nm, rundown 990.00, rise 46.00, breaks max_fall"
  expect report_after(on_b1(peaked + [(1060, 48)])).last()
    == "✗B1 Stripped thread, peak 48.00 Nm, rundown 990.00, rise 70.00, breaks min_final_slope"
}

test "a rundown that's short by a hundredth shows it" {
  samples = through(finish(540)).map(sample => {
    if sample.angle > 10 { Sample { ..sample, angle: Angle(sample.angle - 0.01) } } else { sample }
  })

  expect report_after(sampled_run_on("B1", samples)).last()
    == "✗B1 Crossed thread, peak 48.00 Nm, rundown 539.99, rise 60.00, breaks min_rundown"
}

test "a second hit has figures only if it ran down first" {
  expect report_after(on_b1(finish(990)) + on_b1([(0, 0), (1, 46), (5, 46)])).last()
    == "✓B1 Already tight, peak 46.00 Nm"
  expect report_after(on_b1(finish(200)) + on_b1(finish(990))).last()
    == "✗B1 Already tight, peak 48.00 Nm, rundown 990.00, rise 60.00"
}

test "a run has the mark that it left its bolt with, and a peak only if it has samples" {
  expect report_after(on_b1([(0, 0), (5, 1)]) + on_b1([]))[2..]
    == ["·B1 Barely turned, peak 1.00 Nm", "✗B1 Bad data"]
}

test "a reworked car's record has both of its visits, and nothing of the car between them" {
  away = "car V1\n" + the_rest() + on_b1(finish(200)) + "car V2\n" + on_b1(finish(990))
  app = app_after(away + "car V1\n" + on_b1(back(300)) + on_b1(finish(990)))
  first = report_on("V1", app)
  expect first[0] == "V1 Complete after rework 8/8" and first.size == 2 + 10
  expect first[2 + 7]
    == "✗B1 Crossed thread, peak 48.00 Nm, rundown 200.00, rise 60.00, breaks min_rundown"

  second = report_on("V2", app)
  expect second[0] == "V2 Unfinished 1/8" and second.size == 2 + 1
}

test "redoing a bolt that never failed isn't rework" {
  expect report_after(complete_car("V1") + on_b1(loosening) + good_runs("B1"))[0]
    == "V1 Complete 8/8"
}

test "a run that's cut off is in the record of the car that it began on, under the hold's reason" {
  app = app_after("car V1\nrun B1\n0 0\n1 1\ncar V2\n")
  expect report_on("V1", app) == [
    "V1 On hold 0/8",
    "Feed line 5: the run before it never ended",
    "·A1 ·A2 ·A3 ·A4 ✗B1 ·B2 ·B3 ·B4",
    "✗B1 Bad data, peak 1.00 Nm",
  ]
  expect report_on("V2", app) == ["V2 Unfinished 0/8", "·A1 ·A2 ·A3 ·A4 ·B1 ·B2 ·B3 ·B4"]
}

test "the car at the station is complete only while the banner says so" {
  app = App {
    ..app_after(complete_car("V1") + complete_car("V2")),
    link: each(:catching_up, :mid_line, :lost("gone")),
  }

  expect report_on("V2", app)[0] == "V2 Unfinished 8/8"
  expect report_on("V1", app)[0] == "V1 Complete 8/8"
}
