// Helpers for tests that look at the screen.
import extra/term_ui as ui
import extra/tui { Frame }
import ./app { App }
import ./car { Bolt }
import ./plan { Plan }
import ./shape { Shape }
import ./view

pub fn app_after(lines: Str, plan: Plan = Plan.example()) -> App {
  var app = App { ..App.new(plan), link: :live }
  for line in lines.lines() { app.station.read_line(line) }
  app
}

pub fn render(edit app: App, keys: Str = "", size: (Int, Int) = (80, 24)) -> Frame {
  var session = ui.Session.new(size)
  session.send_keys(keys)
  session.render((edit provider) => with ui.View = edit provider { view.show(edit app) })
}

// Returns the text on the screen after these lines of the feed, and then these keys.
pub fn screen_after(lines: Str, keys: Str = "") -> Text {
  var app = app_after(lines)
  render(edit app, keys).text()
}

// Returns the text on the screen after these lines on a new car.
pub fn screen(lines: Str) -> Text { screen_after("car V1\n{lines}") }

// Returns the last run's shape, and the state of B1, after these lines on a new car.
pub fn outcome(lines: Str) -> (Shape, Bolt) {
  station = app_after("car V1\n{lines}").station
  newest = station.newest else panic("there's no run")
  car = station.car else panic("there's no car")
  (newest.shape, car.bolts[4])
}
