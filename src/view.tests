import ./fixtures {
  back, binds_early, breaks_six_limits, complete_car, crossed, dragging, finish, good_runs,
  loosening, on_b1, run_on,
}
import ./screens { app_after, down, left, render, right, screen_after }

test "the banner says whether the car may leave" {
  expect screen_after("").contains("NO CAR")
  expect screen_after("car V1\n" + good_runs("A1")).contains("IN PROGRESS   Car V1   1 of 8 passed")
  expect screen_after("car V1\n" + run_on("A1", crossed)).contains("REWORK   Car V1   0 of 8")
  expect screen_after(complete_car("V1")).contains("COMPLETE   Car V1   8 of 8")
  expect screen_after(complete_car("V1") + run_on("A1", loosening))
    .contains("REWORK   Car V1   7 of")
}

test "the banner explains trouble with the feed" {
  expect screen_after("0,0\n").contains("Feed line 1: it can't be read")
  screen = screen_after("car V1\nrun Z9\n")
  expect screen.contains("HOLD") and screen.contains("Feed line 2: the plan has no bolt Z9")
}

test "a car isn't called complete unless the feed is up to date" {
  var app = App {
    ..app_after(complete_car("V1")),
    link: each(:catching_up, :mid_line, :lost("gone")),
  }

  expect not render(edit app).text().contains("COMPLETE")
}

test "half a line doesn't disturb the banner of a car that isn't complete" {
  var app = App { ..app_after("car V1\n" + run_on("A1", crossed) + "run A2\n"), link: :mid_line }
  expect render(edit app).text().contains("REWORK   Car V1")
}

test "the newest curve is shown with its verdict and its limits" {
  screen = screen_after("car V1\n" + good_runs("B1") + run_on("A2", crossed))
  expect screen.contains("A2: M12 body mount") and screen.contains("Crossed thread, peak 95.00 Nm")
  expect screen.contains("Needs 90-104 Nm after a rise of 60-110°")
}

test "a curve is drawn while the wrench is still running" {
  expect screen_after("run B1\n").contains("Running")
  expect screen_after("run B1\n0 1\n9 2\n").contains("rundown 9°")
}

fn mixed_car() -> Text {
  "car V1\n" + good_runs("A1 B1") + run_on("B1", loosening) + run_on("A2", crossed)
}

test "the diagram marks each bolt, and the list says which need rework" {
  screen = screen_after(mixed_car())
  expect screen.contains("│ ✓A1    ○B1 ·B2    ✗A2◀ │")
  expect screen.contains("A2 Crossed thread") and screen.contains("B1 Loose")
  expect screen.contains("To do: A3 A4 B2 B3 B4")
}

test "the arrows show each bolt's last curve, and Esc goes back to the newest" {
  expect screen_after(mixed_car(), left).contains("Good, peak 95.00 Nm")
  expect screen_after(mixed_car(), left + left).contains("·B4◀")
  expect screen_after(mixed_car(), right).contains("No curve since this car arrived.")
  expect screen_after(mixed_car(), left + "\x1b").contains("Crossed thread, peak")
}

test "a new run takes the screen back from a bolt that was picked" {
  var app = app_after(mixed_car())
  _ = render(edit app, left)
  app.station.read_line("run B4")
  expect render(edit app).text().contains("B4: M10 rack clamp")
}

test "a bolt that's picked during a run on it shows that run" {
  expect screen_after(mixed_car() + "run A3\n", left + right).contains("Running")
}

test "the last car's curve isn't passed off as the new car's" {
  screen = screen_after(mixed_car() + "car V2\n")
  expect screen.contains("A2: M12 body mount, before this car") and not screen.contains("◀")
}

test "any keys, on a screen of any size, leave the car as it was" (
  choices: List<u8>,
  size: (u8, u8),
) {
  var app = app_after(mixed_car() + "car V2\ncar V1\n")
  var session = ui.Session.new((size.0, size.1 % 50))
  before = app.station.car
  for choice in choices.first_items(20) {
    _ = session.render((edit provider) => with ui.View = edit provider { show(edit app) })
    expect app.station.car == before
    events = session.active_events()
    session.send_event(events[choice % events.size])
  }
}

test "the banner names the rework, and a list that doesn't fit scrolls" {
  lines = "car V1\n" + "A1 A2 A3 A4 B1 B2 B3 B4".words().map(bolt => run_on(bolt, crossed)).join("")
  expect screen_after(lines).contains("Before it leaves, redo A1 A2 A3 A4 B1 B2 B3 B4")
  expect not screen_after(lines).contains("B4 Crossed")
  expect screen_after(lines, down + down).contains("B4 Crossed")
}

test "a loosening has no peak to show" {
  expect not screen_after(run_on("A1", loosening)).contains("peak")
}

const example_feed: [u8] = embed "../examples/feed.txt"

test "the example feed shows what README.md says" {
  screen = screen_after(example_feed.utf8_lossy())
  expect screen.contains("1 of 8 passed") and screen.contains("B2 Crossed thread")
}

test "every bolt's mark is on the screen, in place of its name in the plan's diagram" {
  lines = "car V1\n" + good_runs("A1 A4 B2") + run_on("B3", crossed) + run_on("A2", loosening)
  diagram: List<Str> = [
    "│ ✓A1    ·B1 ✓B2    ○A2◀ │",
    "╰─╮    ╭──────────╮    ╭─╯",
    "╭─╯    ╰──────────╯    ╰─╮",
    "│ ·A3    ✗B3 ·B4    ✓A4  │",
  ]
  for row, line in diagram {
    expect screen_after(lines).lines()[7 + row].ends_with("│ {line} │")
  }
}

test "the broken limits are named, even if the curve that's drawn is perfect" {
  expect screen_after("car V1\n" + on_b1(dragging) + on_b1(finish(690)))
    .contains("It breaks max_drag at 12.00")
  expect not screen_after("car V1\n" + on_b1(each(dragging, finish(690)))).contains("breaks")
}

test "a long list of broken limits is shown whole" {
  screen = screen_after(on_b1(breaks_six_limits))
  for word in "target_torque min_rundown max_drag 12.00 max_rise max_fall min_final_slope".words() {
    expect screen.contains(word)
  }
}

test "Bad data names no limits, since its samples can't be trusted" {
  screen = screen_after(on_b1(finish(200)).replace("end", "?\nend"))
  expect screen.contains("Bad data, peak 48.00 Nm") and not screen.contains("breaks")
}

test "the arrows show a returning car's last curves from its earlier visits" {
  away = "car V1\n" + on_b1(dragging) + on_b1(finish(690)) + "car V2\n" + good_runs("A1 B1")
  screen = screen_after(away + "car V1\n", right.repeat(5))
  expect screen.contains("B1: M10 rack clamp, earlier visit")
  expect screen.contains("Crossed thread, peak 48.00 Nm") and screen.contains("rundown 990°")
  expect screen_after(away + "car V1\n", right).contains("No curve since this car arrived.")

  redone = screen_after(away + "car V1\n" + on_b1(loosening), left + right)
  expect redone.contains("Loosened") and not redone.contains("earlier visit")
}

test "the arrows show each bolt's last curve before the first car too" {
  screen = screen_after(on_b1(finish(990)) + run_on("B2", binds_early), left)
  expect screen.contains("B1: M10 rack clamp") and screen.contains("Good, peak 48.00 Nm")
  expect not screen.contains("earlier visit")
}

test "a returning car's own curve is from before this car, until its bolt is picked" {
  lines = "car V1\n" + on_b1(binds_early) + on_b1(back(3)) + "car V2\ncar V1\n"
  expect screen_after(lines).contains("before this car")

  screen = screen_after(lines, right.repeat(5))
  expect screen.contains("earlier visit") and screen.contains("197° left to loosen")
}
