// Which curve the Station page draws, and what it says about whose it is.
import ./fixtures {
  back, binds_early, dragging, finish, good_runs, loosening, mixed_car, on_b1, run_on,
}
import ./screens { app_after, left, render, right, screen_after }

test "the arrows show each bolt's last curve, and Esc goes back to the newest" {
  expect screen_after(mixed_car(), left).contains("Good, peak 95.00 Nm")
  expect screen_after(mixed_car(), left + left).contains("·B4◀")
  expect screen_after(mixed_car(), right).contains("No curve since this car arrived.")
  expect screen_after(mixed_car(), left + "\x1b").contains("Crossed thread, peak")
}

test "a new run takes the screen back from a bolt that was picked" {
  var app = app_after(mixed_car())
  _ = render(edit app, left)
  app.station.read_line("run B4")
  expect render(edit app).text().contains("B4: M10 rack clamp")
}

test "a bolt that's picked during a run on it shows that run" {
  expect screen_after(mixed_car() + "run A3\n", left + right).contains("Running")
}

test "the last car's curve isn't passed off as the new car's" {
  screen = screen_after(mixed_car() + "car V2\n")
  expect screen.contains("A2: M12 body mount, before this car") and not screen.contains("◀")
}

test "the arrows show a returning car's last curves from its earlier visits" {
  away = "car V1\n" + on_b1(dragging) + on_b1(finish(690)) + "car V2\n" + good_runs("A1 B1")
  screen = screen_after(away + "car V1\n", right.repeat(5))
  expect screen.contains("B1: M10 rack clamp, earlier visit")
  expect screen.contains("Crossed thread, peak 48.00 Nm") and screen.contains("rundown 990°")
  expect screen_after(away + "car V1\n", right).contains("No curve since this car arrived.")

  redone = screen_after(away + "car V1\n" + on_b1(loosening), left + right)
  expect redone.contains("Loosened") and not redone.contains("earlier visit")
}

test "the arrows show each bolt's last curve before the first car too" {
  screen = screen_after(on_b1(finish(990)) + run_on("B2", binds_early), left)
  expect screen.contains("B1: M10 rack clamp") and screen.contains("Good, peak 48.00 Nm")
  expect not screen.contains("earlier visit")
}

test "a returning car's own curve is from before this car, until its bolt is picked" {
  lines = "car V1\n" + on_b1(binds_early) + on_b1(back(3)) + "car V2\ncar V1\n"
  expect screen_after(lines).contains("before this car")

  screen = screen_after(lines, right.repeat(5))
  expect screen.contains("earlier visit") and screen.contains("197° left to loosen")
}
