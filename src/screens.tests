// Helpers for tests that look at the screen.
import extra/term_ui as ui
import extra/tui { Frame, Style }
import ./app { App }
import ./bolt { State }
import ./car { Car }
import ./curve { Sample }
import ./fixtures { m10 }
import ./limits { AngleLimit, Limits }
import ./plan { Plan }
import ./plot
import ./record
import ./rundown { Rundown }
import ./shape { Shape }
import ./station { Station }
import ./view

pub fn read_lines(edit station: Station, lines: Str) {
  for line in lines.lines() { station.read_line(line) }
}

pub fn app_after(lines: Str, plan: Plan = Plan.example()) -> App {
  var app = App { ..App.new(plan), link: :live }
  read_lines(edit app.station, lines)
  app
}

pub fn render(edit app: App, keys: Str = "", size: (Int, Int) = (80, 24)) -> Frame {
  var session = ui.Session.new(size)
  session.send_keys(keys)
  session.render((edit provider) => with ui.View = edit provider { view.show(edit app) })
}

// Returns the text on the screen after these lines of the feed, and then these keys.
pub fn screen_after(lines: Str, keys: Str = "", plan: Plan = Plan.example()) -> Text {
  var app = app_after(lines, plan)
  render(edit app, keys).text()
}

// Returns the text on the screen after these lines on a new car.
pub fn screen(lines: Str, keys: Str = "", plan: Plan = Plan.example()) -> Text {
  screen_after("car V1\n{lines}", keys, plan)
}

// Returns the last run's shape, and the state of B1, after these lines on a new car.
pub fn outcome(lines: Str) -> (Shape, State) {
  station = app_after("car V1\n{lines}").station
  newest = station.newest else panic("there's no run")
  car = station.car else panic("there's no car")
  (newest.shape, car.bolts[4].state)
}

pub fn states(car: Car) -> List<State> { car.bolts.map(bolt => bolt.state) }

// Expects these lines on a new car to end with a Good run, whose whole rundown is this long.
pub fn expect_good(lines: Str, rundown: Int) {
  expect outcome(lines).0 == :good and screen(lines).contains("rundown {rundown}°")
}

// Returns the last line of the report, after these lines on a new car.
pub fn answer(lines: Str, plan: Plan = Plan.example()) -> Text {
  app = app_after("car V1\n{lines}", plan)
  record.report(app, app.station.listed_car("V1")).lines().last() else panic("it has a headline")
}

// This is the answer for finish(990).
pub const good_answer = "✓B1 Good, peak 48.00 Nm, rundown 990.00, rise 60.00"

pub const up = "\x1b[A"
pub const down = "\x1b[B"
pub const right = "\x1b[C"
pub const left = "\x1b[D"

// A display that stays on while lines come and keys are pressed.
pub data Display { app: App, session: ui.Session = ui.Session.new((80, 24)) }

pub fn Display.new(lines: Str, plan: Plan = Plan.example()) -> Display {
  Display { app: app_after(lines, plan) }
}

pub fn Display.press(edit self, keys: Str) -> Frame {
  @session.send_keys(keys, uses_alt: false)
  @session.render((edit provider) => with ui.View = edit provider { view.show(edit @app) })
}

pub fn Display.add(edit self, lines: Str) -> Frame {
  read_lines(edit @app.station, lines)
  @press("")
}

// Returns the rows inside the page's panel.
pub fn listed(frame: Frame) -> List<Text> {
  rows = frame.text().lines().filter(line => line.starts_with("│"))
  rows.map(row => Text(row.replace("│", "").trim())).filter(row => not row.is_empty())
}

// Returns the row that's picked. The first thing that's highlighted is the page's name.
pub fn picked(frame: Frame) -> Text {
  ui.highlighted_text(frame).lines()[1..].map(line => line.trim()).join(" ")
}

// Returns the plot of these samples, with a B bolt's limits.
pub fn drawn(samples: [Sample], size: (Int, Int) = (44, 10), start_angle: AngleLimit = 0) -> Text {
  var frame = Frame.new(size)
  plot.draw(edit frame, Limits { ..m10, start_angle }, Rundown {}, samples, Style { bold: true })
  frame.text()
}
