import ./fixtures { complete_car, good_runs }
import ./screens { app_after, render, screen_after }

test "each large digit looks like itself" {
  var frame = Frame.new((46, 3))
  draw_large(edit frame, "0123456789/", Style {})
  picture: List<Str> = [
    "  ▄▄▄  ▄  ▄▄▄ ▄▄▄ ▄ ▄ ▄▄▄ ▄▄▄ ▄▄▄ ▄▄▄ ▄▄▄   ▄",
    "  █ █ ▀█  ▄▄█  ▄█ █▄█ █▄▄ █▄▄   █ █▄█ █▄█  ▄▀",
    "  █▄█ ▄█▄ █▄▄ ▄▄█   █ ▄▄█ █▄█   █ █▄█ ▄▄█ ▄▀",
  ]
  expect frame.text().lines() == picture
}

test "the large count and the words are both on the screen, and neither covers the other" {
  picture: List<Str> = [
    "  ▄▄▄   ▄ ▄▄▄",
    "   ▄█  ▄▀ █▄█   IN PROGRESS   Car V1   3 of 8 passed",
    "  ▄▄█ ▄▀  █▄█   Not ready to leave",
  ]
  expect screen_after("car V1\n" + good_runs("A1 B2 B4")).lines()[1..4] == picture
}

test "the whole strip turns green for a complete car, on every page, and not while the wrench runs" {
  (more, color) = each(("", Color.green), ("run A1\n", Color.cyan), ("end\n", Color.magenta))
  var app = app_after(complete_car("V1") + more)
  for row in render(edit app, each("1", "2", "3")).runs()[1..5] {
    expect row.sum(run => run.text.char_count()) == 80
    expect row.all(run => run.style.background == color)
  }
}
