// Text that doesn't fit mustn't mislead, on any page.
import ./app { App }
import ./fixtures {
  back, breaks_six_limits, finish, good_runs, loosening, numbered_plan, on_b1, run_on, second_hit,
  sparse_run_on, stop, through,
}
import ./plan { Plan, example_source }
import ./screens { app_after, drawn, render, right, screen, screen_after }

const long_joint = "M10x1.25 steering rack clamp to subframe"

// Returns the example plan's file, with a diagram this wide and this name for the B bolts' joint.
fn plan_source(width: Int, joint: Str) -> Text {
  example_source.utf8_lossy()
    .replace("[B4]", " ".repeat(width - 26) + "[B4]")
    .replace("M10 rack clamp", joint)
}

fn soft_rise() -> Text { on_b1(finish(990, [(130, 48)])) }

test "a record's limits are cut between words" {
  expect screen_after("car V1\n" + good_runs("A1"), "4\r")
    .contains("│Needs 90-104 Nm after a rise of … ")
}

test "beside a wide diagram, a peak is left out and not cut short" {
  expect screen(soft_rise(), plan: Plan.from_json(plan_source(52, "M10 rack clamp")))
    .contains("│Rise too soft, peak … ")
}

test "the last car's curve says so, beside a wide diagram or under a long name" {
  (width, joint) = each((52, "M10 rack clamp"), (26, long_joint))
  expect screen(
    each(soft_rise(), on_b1(finish(990))) + "car V2\n",
    plan: Plan.from_json(plan_source(width, joint)),
  ).contains("before this car")
}

test "the large count is shown whole or not at all" {
  passes = List.filled_by(12, at => run_on("B{at + 1}", finish(990))).join("")
  var app = app_after("car V1\n{passes}", numbered_plan(24, per_row: 6))
  for columns in 1..=22 {
    banner = render(edit app, size: (columns, 24)).text().lines()[1..4]
    expect banner.all(row => row.is_blank()) == (columns < 21)
  }
}

test "a list of rework that doesn't fit says so, and doesn't end in part of a name" {
  lines = "car V1\n" + List.filled_by(15, at => run_on("B{at + 10}", second_hit)).join("")
  var app = app_after(lines, numbered_plan(24, per_row: 6))
  expect render(edit app).text().lines()[3].ends_with("redo B10 B11 B12 B13 B14 B15 B16 B17 B18 …")
}

test "a count that doesn't fit isn't cut down to another number" {
  var app = app_after("car WVWZZZ1JZXW000001-REWORK1\nend\n", numbered_plan(12, per_row: 6))
  expect render(edit app).text().lines()[2].ends_with("Car WVWZZZ1JZXW000001-REWORK1   0 of …")
}

test "a long label on the scale isn't cut by the edge, or partly covered by another" {
  expect drawn(through([(0, -987654), (1, 1)]), (6, 10)).lines()[8].starts_with("-…")
  top_row = drawn(through([(0, -987654), (1, 13579)])).lines()[0]
  expect top_row.starts_with("  45 ")
}

test "in a narrow plot, the rise's figure doesn't cover the rundown's" {
  picture = drawn(through([(0, 1), (1190, 1), (1200, 8), (1260, 47), (1500, 43)]), (35, 10))
  expect picture.contains("rundown 1200°") and picture.contains("rise 300°")
}

// The mark under the seat is only a guide, so it may be left out.
fn words_of(row: Str) -> List<Text> {
  row.replace("▲ seat, ", "").replace(",", "").words().map(word => Text(word))
}

fn expect_honest_part(row: Str, whole_row: Str) {
  (shown, whole) = (words_of(row), words_of(whole_row))
  if shown == whole { return }
  expect shown.last() == "…" and shown.size <= whole.size
  expect shown[..shown.size - 1] == whole[..shown.size - 1]
}

test "the banner's words are whole at any width" {
  rework = List.filled_by(15, at => run_on("B{at + 10}", second_hit)).join("")
  lines = "car WVWZZZ1JZXW000001\n" + each(rework, "run B100\n")
  var app = app_after(lines, numbered_plan(24, per_row: 6))
  whole = render(edit app, size: (200, 24)).text()
  for columns in 40..110 {
    screen = render(edit app, size: (columns, 24)).text()
    for row in [2, 3] { expect_honest_part(screen.lines()[row], whole.lines()[row]) }
  }
}

fn figures_under_plot(corners: [(Int, Int)], columns: Int) -> Text {
  drawn(through(corners), (columns, 5)).lines()[4]
}

test "the figures under the plot are whole at any width" {
  corners: List<(Int, Int)> =
    each(loosening, stop(1200), stop(1190) + [(1200, 8), (1200 + each(60, 300), 47)])
  whole = figures_under_plot(corners, 200)
  for columns in 15..60 {
    expect_honest_part(figures_under_plot(corners, columns), whole)
  }
}

type Columns = Int where 10 <= it <= 120
type Rows = Int where 8 <= it <= 30
type Width = Int where 26 <= it <= 52
type Padding = Int where 0 <= it <= 60

// The padding moves the numbers in the plan's names, so that any of them can meet an edge.
data Layout { columns: Columns, rows: Rows, diagram: Width, padding: Padding }

fn Layout.app_after(self, lines: Str) -> App {
  pad = "x".repeat(@padding)
  source =
    plan_source(@diagram, "{pad} {long_joint}").replace("Front subframe", "{pad}Line-7305 bay 9162")
  app_after(lines, Plan.from_json(source))
}

fn Layout.screen(self, edit app: App, keys: Str) -> Text {
  render(edit app, keys, (@columns, @rows)).text()
}

// Several faults are rising, and so the main page has a long line about them.
fn busy_shift() -> Text {
  faults = ["0 0, 5 47", "0 0, 5 99", "0 0, 50 1", "0 0, 10 1, 20 1"]
  quiet = sparse_run_on("B2", "0 0, 10 1, 20 9").repeat(56)
  rising = faults.map(samples => sparse_run_on("B3", samples).repeat(14)).join("")
  List.filled_by(12, n => "car C{n}\n").join("") + quiet + rising + "car WVW-580417\n"
}

type Work = soft | many_breaches | eased | huge_torque | running | garbled

fn lines_of(work: Work) -> Text {
  match work {
    :soft => soft_rise()
    :many_breaches => on_b1(breaks_six_limits).repeat(6)
    :eased => soft_rise() + on_b1(back(3)).replace("-3.00", "-2.75")
    :huge_torque => sparse_run_on("B1", "0 -987654, 1 13579, 2 1")
    :running => soft_rise().replace("end\n", "")
    :garbled => soft_rise().replace("end", "?\nend")
  }
}

const pages: List<Str> = ["1", "2", "3", "3\r", "4", "4\r", "4\r\x1b[H", "4/580417"]

fn numbers_in(screen: Str) -> List<Text> {
  spaced =
    screen.char_list().map(char => if char.is_digit() or char == '.' { "{char}" } else { " " })
  spaced.join("").words().map(word => Text(word.trim_chars("."))).filter(word => word != "")
}

// A word that's wider than a whole paragraph runs on to the next row, so in fewer columns than
// this, part of a number can end a row without anything being lost.
const wraps_whole_words = 44

test "every number on every page is whole, at any size" (layout: Layout, work: Work) {
  var app = layout.app_after(busy_shift() + lines_of(work))
  for keys in pages {
    // A panel with too few rows has an ellipsis by its corner, which can follow a whole title.
    screen = layout.screen(edit app, keys).replace("…╯", "╯")
    expect not numbers_in(screen)
      .any(number => screen.contains("{number}…") or screen.contains("{number}.…"))
    if layout.columns < wraps_whole_words { continue }

    // A small screen may ask for a larger one, and a plot's scale has more labels if it's tall.
    whole = numbers_in(render(edit app, keys, (200, 60)).text() + " 80 24 0 8 45 52")
    for number in numbers_in(screen) { expect whole.has(number) }
  }
}

test "a curve that isn't from this visit says so wherever it's drawn, at any size" (
  layout: Layout,
) {
  expect_notice(layout)
}

test "in a panel with too few rows, that notice comes before the verdict" {
  expect_notice(Layout { columns: each(30..50), rows: each(8..18), diagram: 26, padding: 0 })
}

fn expect_notice(layout: Layout) {
  (lines, keys, notice) = each(
    ("car V2\n", "", "before this car"),
    ("car V2\ncar V1\n", right.repeat(5), "earlier visit"),
  )
  var app = layout.app_after("car V1\n" + on_b1(finish(990)) + lines)

  // The notice may wrap, so this reads down the plot's panel.
  rows = layout.screen(edit app, keys).lines()[5..]
  panel = rows.map(row => Text(row.trim_prefix("│").cut_text("│").0.trim())).join(" ")
  if panel.contains("Good") or panel.contains("Nm") {
    expect panel.replace(" ", "").contains(notice.replace(" ", ""))
  }
}
