import ./fixtures { complete_car, crossed, finish, on_b1, run_on, stop, worsening_shift }
import ./screens { app_after, listed, render, screen_after }

test "a rising shape is named on the main page" {
  expect screen_after(worsening_shift()).contains("▲ Rising: Crossed thread 0→4 (most on B2)")
  expect not screen_after(complete_car("V0") + run_on("B2", crossed)).contains("Rising")
}

test "the trends page compares the two halves of the history" {
  screen = screen_after(worsening_shift(), "2")
  expect screen.contains("The last 6 tightenings, and the 6 before")
  row = screen.lines().first_where(line => line.contains("Crossed")) else panic("{screen}")
  expect row.words().list().join(" ") == "│ Crossed thread 0 4 ▲ rising █ B2 │"
  expect screen_after("", "2").contains("No faults")
}

test "good rises that drift toward a limit are named on the main page" {
  (rise, name) = each((41, "nearly stiff"), (79, "nearly soft"))
  drifting = [1, 2, 3, 4].map(
    n => "car V{n}\n" + run_on("B2", [(0, 1), (590, 1), (600, 8), (600 + rise, 47)])
  )
  expect screen_after(complete_car("V0") + drifting.join("")).contains("Rising: Good, {name} 0→4")
}

// Returns the shapes that the page lists, below its row of headings.
fn listed_shapes(lines: Str) -> List<Text> {
  var app = app_after(lines)
  listed(render(edit app, "2"))[1..].map(row => Text(row.cut_text("  ").0))
}

test "a run on a tight bolt is counted under the name that it's shown with" {
  home = on_b1(finish(990))
  expect listed_shapes("car V1\n" + home.repeat(3)).sorted() == ["Already tight", "Tightened twice"]
  expect listed_shapes("car V1\n" + home + on_b1(stop(15)).repeat(2)) == ["Tightened twice"]
}

test "before the first car, no bolt is known to be tight" {
  lines = on_b1(finish(990)).repeat(2)
  expect screen_after(lines).contains("NO CAR")
    and screen_after(lines).contains("Good, peak 48.00 Nm")
  expect screen_after(lines, "2").contains("No faults")
}
