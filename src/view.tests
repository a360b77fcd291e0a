import ./fixtures {
  breaks_six_limits, crossed, dragging, finish, good_runs, loosening, mixed_car, on_b1, run_on,
}
import ./screens { app_after, down, screen_after }

test "the newest curve is shown with its verdict and its limits" {
  screen = screen_after("car V1\n" + good_runs("B1") + run_on("A2", crossed))
  expect screen.contains("A2: M12 body mount") and screen.contains("Crossed thread, peak 95.00 Nm")
  expect screen.contains("Needs 90-104 Nm after a rise of 60-110°")
}

test "a curve is drawn while the wrench is still running" {
  expect screen_after("run B1\n").contains("Running")
  expect screen_after("run B1\n0 1\n9 2\n").contains("rundown 9°")
}

test "the diagram marks each bolt, and the list says which need rework" {
  screen = screen_after(mixed_car())
  expect screen.contains("│ ✓A1    ○B1 ·B2    ✗A2◀ │")
  expect screen.contains("A2 Crossed thread") and screen.contains("B1 Loose")
  expect screen.contains("To do: A3 A4 B2 B3 B4")
}

test "any keys, on a screen of any size, leave the car as it was" (
  choices: List<u8>,
  size: (u8, u8),
) {
  var app = app_after(mixed_car() + "car V2\ncar V1\n")
  var session = ui.Session.new((size.0, size.1 % 50))
  before = app.station.car
  for choice in choices.first_items(20) {
    _ = session.render((edit provider) => with ui.View = edit provider { show(edit app) })
    expect app.station.car == before
    events = session.active_events()
    session.send_event(events[choice % events.size])
  }
}

test "the banner names the rework, and a list that doesn't fit scrolls" {
  lines = "car V1\n" + "A1 A2 A3 A4 B1 B2 B3 B4".words().map(bolt => run_on(bolt, crossed)).join("")
  expect screen_after(lines).contains("Before it leaves, redo A1 A2 A3 A4 B1 B2 B3 B4")
  expect not screen_after(lines).contains("B4 Crossed")
  expect screen_after(lines, down + down).contains("B4 Crossed")
}

test "a loosening has no peak to show" {
  expect not screen_after(run_on("A1", loosening)).contains("peak")
}

const example_feed: [u8] = embed "../examples/feed.txt"

test "the example feed shows what README.md says" {
  screen = screen_after(example_feed.utf8_lossy())
  expect screen.contains("1 of 8 passed") and screen.contains("B2 Crossed thread")
}

test "every bolt's mark is on the screen, in place of its name in the plan's diagram" {
  lines = "car V1\n" + good_runs("A1 A4 B2") + run_on("B3", crossed) + run_on("A2", loosening)
  diagram: List<Str> = [
    "│ ✓A1    ·B1 ✓B2    ○A2◀ │",
    "╰─╮    ╭──────────╮    ╭─╯",
    "╭─╯    ╰──────────╯    ╰─╮",
    "│ ·A3    ✗B3 ·B4    ✓A4  │",
  ]
  for row, line in diagram {
    expect screen_after(lines).lines()[7 + row].ends_with("│ {line} │")
  }
}

test "the broken limits are named, even if the curve that's drawn is perfect" {
  expect screen_after("car V1\n" + on_b1(dragging) + on_b1(finish(690)))
    .contains("It breaks max_drag at 12.00")
  expect not screen_after("car V1\n" + on_b1(each(dragging, finish(690)))).contains("breaks")
}

test "a long list of broken limits is shown whole" {
  screen = screen_after(on_b1(breaks_six_limits))
  for word in "target_torque min_rundown max_drag 12.00 max_rise max_fall min_final_slope".words() {
    expect screen.contains(word)
  }
}

test "Bad data names no limits, since its samples can't be trusted" {
  screen = screen_after(on_b1(finish(200)).replace("end", "?\nend"))
  expect screen.contains("Bad data, peak 48.00 Nm") and not screen.contains("breaks")
}
