// A curve is dropped only if its car is complete, and isn't one of the latest 500 to arrive.
import ./fixtures { loosen, sparse_run_on, tighten, two_bolts }
import ./record
import ./screens { Display, app_after, down, right, screen_after, up }

fn complete(id: Str) -> Text { "car {id}\n" + tighten("L") + tighten("R") }

fn others(count: Size) -> Text { List.filled_by(count, n => "car W{n}\n").join("") }

// Says for each run of V1 whether it still has its curve.
fn curves_after(lines: Str) -> List<Bool> {
  app_after(lines, two_bolts()).station.listed_car("V1").runs.map(run => run.samples is not none)
}

test "a complete car keeps its curves until 500 other cars have arrived" {
  expect curves_after(complete("V1") + others(499)) == [true, true]
  expect curves_after(complete("V1") + others(500)) == [false, false]
}

test "a car counts once, from when it last arrived" {
  expect curves_after(complete("V1") + others(499).repeat(3)) == [true, true]
  expect curves_after(complete("V1") + others(400) + "car V1\n" + others(499)) == [true, true]
  expect curves_after(others(9) + complete("V1") + others(500)) == [false, false]
}

test "a car that's unfinished or on hold keeps its curves for good" {
  expect curves_after(complete("V1") + each(loosen("L"), "end\n") + others(1200)).all(it => it)
}

test "a car that comes back keeps its new curves" {
  expect curves_after(complete("V1") + others(500) + "car V1\n" + loosen("L") + others(600))
    == [false, false, true]
}

test "nothing else is dropped" {
  reworked = "car V1\n" + sparse_run_on("L", "0 1, 50 8, 100 47") + loosen("L") + complete("V1")
  (before, later) =
    (app_after(reworked, two_bolts()), app_after(reworked + others(500), two_bolts()))
  expect later.station.listed_car("V1").runs.all(run => run.samples is none)
  expect record.report(later, later.station.listed_car("V1"))
    == record.report(before, before.station.listed_car("V1"))
}

test "the record and the Station page say that a curve is no longer kept" {
  var display = Display(complete("V1") + "car V2\n", two_bolts())
  expect display.press("4" + down + "\r" + up).text().contains("rundown 100°")

  screen = display.add(others(500)).text()
  expect screen.contains("The curve is no longer kept.") and screen.contains("Run 1 of 2")
  expect screen.contains("rundown 100.00, rise 50.00")

  _ = display.add("car V1\n")
  expect display.press("1" + right).text().contains("The curve is no longer kept.")
}

test "the newest curve is still drawn after its car's record has lost it" {
  lines = complete("V1") + others(500)
  expect curves_after(lines) == [false, false]

  screen = screen_after(lines, plan: two_bolts())
  expect screen.contains("before this car") and screen.contains("rundown 100°")
}
