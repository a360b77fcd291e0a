import ./fixtures { complete_car, good_runs, numbered_plan, run_on, second_hit }
import ./screens { app_after, render, screen_after }

test "each large digit looks like itself" {
  var frame = Frame.new((46, 3))
  draw_large(edit frame, "0123456789/", Style {})
  picture: List<Str> = [
    "  ▄▄▄  ▄  ▄▄▄ ▄▄▄ ▄ ▄ ▄▄▄ ▄▄▄ ▄▄▄ ▄▄▄ ▄▄▄   ▄",
    "  █ █ ▀█  ▄▄█  ▄█ █▄█ █▄▄ █▄▄   █ █▄█ █▄█  ▄▀",
    "  █▄█ ▄█▄ █▄▄ ▄▄█   █ ▄▄█ █▄█   █ █▄█ ▄▄█ ▄▀",
  ]
  expect frame.text().lines() == picture
}

test "the large count is shown whole or not at all" {
  for columns in 1..=22 {
    var frame = Frame.new((columns, 3))
    draw_large(edit frame, "12/24", Style {})
    expect frame.text().is_blank() == (columns < 21)
  }
}

test "the large count and the words are both on the screen, and neither covers the other" {
  picture: List<Str> = [
    "  ▄▄▄   ▄ ▄▄▄",
    "   ▄█  ▄▀ █▄█   IN PROGRESS   Car V1   3 of 8 passed",
    "  ▄▄█ ▄▀  █▄█   Not ready to leave",
  ]
  expect screen_after("car V1\n" + good_runs("A1 B2 B4")).lines()[1..4] == picture
}

test "the whole strip turns green for a complete car, on every page, and not while the wrench runs" {
  (more, color) = each(("", Color.green), ("run A1\n", Color.cyan), ("end\n", Color.magenta))
  var app = app_after(complete_car("V1") + more)
  for row in render(edit app, each("1", "2", "3", "4")).runs()[1..5] {
    expect row.sum(run => run.text.char_count()) == 80
    expect row.all(run => run.style.background == color)
  }
}

test "a list of rework that doesn't fit says so, and doesn't end in part of a name" {
  lines = "car V1\n" + List.filled_by(15, at => run_on("B{at + 10}", second_hit)).join("")
  var app = app_after(lines, numbered_plan(24, per_row: 6))
  expect render(edit app).text().lines()[3].ends_with("redo B10 B11 B12 B13 B14 B15 B16 B17 B18 …")
}

test "a count that doesn't fit isn't cut down to another number" {
  var app = app_after("car WVWZZZ1JZXW000001-REWORK1\nend\n", numbered_plan(12, per_row: 6))
  expect render(edit app).text().lines()[2].ends_with("Car WVWZZZ1JZXW000001-REWORK1   0 of …")
}
