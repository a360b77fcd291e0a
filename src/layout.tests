// A narrow screen may leave words out, but it says so, and those that it shows are whole.
import extra/tui { Frame, Style }
import ./fixtures { loosening, m10, numbered_plan, run_on, second_hit, stop, through }
import ./plot
import ./rundown { Rundown }
import ./screens { app_after, render }

// The mark under the seat is only a guide, so it may be left out.
fn words_of(row: Str) -> List<Text> {
  row.replace("▲ seat, ", "").replace(",", "").words().map(word => Text(word))
}

fn expect_honest_part(row: Str, whole_row: Str) {
  (shown, whole) = (words_of(row), words_of(whole_row))
  if shown == whole { return }
  expect shown.last() == "…" and shown.size <= whole.size
  expect shown[..shown.size - 1] == whole[..shown.size - 1]
}

test "the banner's words are whole at any width" {
  rework = List.filled_by(15, at => run_on("B{at + 10}", second_hit)).join("")
  lines = "car WVWZZZ1JZXW000001\n" + each(rework, "run B100\n")
  var app = app_after(lines, numbered_plan(24, per_row: 6))
  whole = render(edit app, size: (200, 24)).text()
  for columns in 40..110 {
    screen = render(edit app, size: (columns, 24)).text()
    for row in [2, 3] { expect_honest_part(screen.lines()[row], whole.lines()[row]) }
  }
}

fn figures_under_plot(corners: [(Int, Int)], columns: Int) -> Text {
  var frame = Frame.new((columns, 5))
  plot.draw(edit frame, m10, Rundown {}, through(corners), Style {})
  frame.text().lines()[4]
}

test "the figures under the plot are whole at any width" {
  corners: List<(Int, Int)> =
    each(loosening, stop(1200), stop(1190) + [(1200, 8), (1200 + each(60, 300), 47)])
  whole = figures_under_plot(corners, 200)
  for columns in 15..60 {
    expect_honest_part(figures_under_plot(corners, columns), whole)
  }
}
