import ./fixtures { complete_car, crossed, good_runs, loosening, run_on, worsening_shift }
import ./screens { app_after, render, screen_after }

test "each large digit looks like itself" {
  var frame = Frame.new((46, 3))
  draw_large(edit frame, "0123456789/", Style {})
  picture: List<Str> = [
    "  ▄▄▄  ▄  ▄▄▄ ▄▄▄ ▄ ▄ ▄▄▄ ▄▄▄ ▄▄▄ ▄▄▄ ▄▄▄   ▄",
    "  █ █ ▀█  ▄▄█  ▄█ █▄█ █▄▄ █▄▄   █ █▄█ █▄█  ▄▀",
    "  █▄█ ▄█▄ █▄▄ ▄▄█   █ ▄▄█ █▄█   █ █▄█ ▄▄█ ▄▀",
  ]
  expect frame.text().lines() == picture
}

test "the large count and the words are both on the screen, and neither covers the other" {
  picture: List<Str> = [
    "  ▄▄▄   ▄ ▄▄▄",
    "   ▄█  ▄▀ █▄█   IN PROGRESS   Car V1   3 of 8 passed",
    "  ▄▄█ ▄▀  █▄█   Not ready to leave",
  ]
  expect screen_after("car V1\n" + good_runs("A1 B2 B4")).lines()[1..4] == picture
}

test "the whole strip turns green for a complete car, on every page, and not while the wrench runs" {
  (more, color) = each(("", Color.green), ("run A1\n", Color.cyan), ("end\n", Color.magenta))
  var app = app_after(complete_car("V1") + more)
  for row in render(edit app, each("1", "2", "3", "4")).runs()[1..5] {
    expect row.sum(run => run.text.char_count()) == 80
    expect row.all(run => run.style.background == color)
  }
}

test "the banner says whether the car may leave" {
  expect screen_after("").contains("NO CAR")
  expect screen_after("car V1\n" + good_runs("A1")).contains("IN PROGRESS   Car V1   1 of 8 passed")
  expect screen_after("car V1\n" + run_on("A1", crossed)).contains("REWORK   Car V1   0 of 8")
  expect screen_after(complete_car("V1")).contains("COMPLETE   Car V1   8 of 8")
  expect screen_after(complete_car("V1") + run_on("A1", loosening))
    .contains("REWORK   Car V1   7 of")
}

test "the banner explains trouble with the feed" {
  expect screen_after("0,0\n").contains("Feed line 1: it can't be read")
  screen = screen_after("car V1\nrun Z9\n")
  expect screen.contains("HOLD") and screen.contains("Feed line 2: the plan has no bolt Z9")
}

test "a car isn't called complete unless the feed is up to date" {
  var app = App {
    ..app_after(complete_car("V1")),
    link: each(:catching_up, :mid_line, :lost("gone")),
  }

  expect not render(edit app).text().contains("COMPLETE")
}

test "half a line doesn't disturb the banner of a car that isn't complete" {
  var app = App { ..app_after("car V1\n" + run_on("A1", crossed) + "run A2\n"), link: :mid_line }
  expect render(edit app).text().contains("REWORK   Car V1")
}

test "the banner stays on every page, and 1 goes back" {
  expect screen_after(worsening_shift(), each("2", "3")).contains("REWORK   Car V4")
  expect screen_after(worsening_shift(), each("21", "31")).contains("✗B2")
}
