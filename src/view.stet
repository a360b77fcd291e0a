// What the screen shows, and what each key does.
import extra/term_ui as ui
import extra/tui { Color, Style }
import ./app { App, Page }
import ./banner
import ./bolts
import ./curve
import ./limits { Limits }
import ./plan { Plan }
import ./plot
import ./reports
import ./rundown { Rundown }
import ./shape { Shape }
import ./station { Run }

// This runs again after every key or timer, so change the state only inside a handler.
pub fn show(edit app: App) {
  header(edit app)
  banner.show(app)
  match app.page {
    :station => station_page(edit app)
    :trends => reports.trends_page(app.station, edit app.selected_trend)
    :unfinished => reports.unfinished_page(app.station)
  }

  if ui.is_pressed(:char('q'), help: "quit") { ui.quit() }
  ui.key_help()
}

fn header(edit app: App) {
  ui.row(() => {
    ui.label(" {app.station.plan.station}", style: Style { bold: true }, width: :fill)
    for page in Page.all {
      count = app.station.unfinished_ids.size
      badge = if page is :unfinished and count > 0 { " ({count})" } else { "" }
      ui.label(" {page.key} {page.title}{badge} ", style: Style { reverse: page == app.page })
      if ui.is_pressed(:char(page.key)) { app.page = page }
    }
  })
}

fn station_page(edit app: App) {
  ui.with_size((columns, rows) => ui.row(height: :fill, () => {
    curve_panel(app)
    bolts.show(edit app, terminal_needed(app.station.plan, columns, rows))
  }))

  reports.rising_line(app.station)
}

const least_terminal = (80, 24)
const least_plot_columns = 24

// The header, the banner, the line of rising shapes and the key help take these.
const other_rows = 7

// Returns the terminal size to ask for, unless the diagram fits beside the plot in this much room.
fn terminal_needed(plan: Plan, columns: Size, rows: Size) -> (Size, Size)? {
  (width, height) = bolts.least_size(plan)
  if width + least_plot_columns <= columns and height <= rows { return none }
  (max(width + least_plot_columns, least_terminal.0), max(height + other_rows, least_terminal.1))
}

table shape_color(found: Shape) -> Color {
  :good => :green
  :loosened or :idle or :unseated or :already_tight => :yellow
  else  => :red
}

fn curve_panel(app: App) {
  if app.selected_bolt() is some(bolt) and app.station.run?.bolt != bolt {
    judged = app.station.runs_by_bolt.get(bolt)
      else return empty_panel(app.station.plan.bolts[bolt].name, "No curve since this car arrived.")
    return run_panel(app, judged.run, judged.earlier, judged.shape)
  }

  if app.station.run is some(run) {
    return run_panel(app, run, app.station.bolt_at(run.bolt).rundown(), none)
  }

  if app.station.newest is some(judged) {
    return run_panel(app, judged.run, judged.earlier, judged.shape)
  }

  empty_panel("Curve", "Waiting for the wrench.")
}

fn empty_panel(title: Str, message: Str) {
  ui.panel(title, width: :fill, height: :fill, () => ui.text(message))
}

// A run that's under way has no shape yet.
fn run_panel(app: App, run: Run, earlier: Rundown, found: Shape?) {
  bolt = app.station.plan.bolts[run.bolt]
  limits = bolt.limits
  style = Style { color: found.map(shape_color) else :usual, bold: true }
  has_peak = not run.samples.is_empty() and found != :loosened
  peak = if has_peak { ", peak {curve.peak_torque(run.samples)} Nm" } else { "" }
  owner = if app.is_car_untouched() { ", before this car" } else { "" }
  ui.panel("{bolt.name}: {bolt.joint}{owner}", width: :fill, height: :fill, () => {
    ui.label("{found?.label else "Running"}{peak}", style: style)
    ui.label(found?.meaning else "")
    ui.canvas((edit frame) => plot.draw(edit frame, limits, earlier, run.samples, style))
    ui.label(describe_limits(limits), style: Style { color: :cyan })
  })
}

fn describe_limits(limits: Limits) -> Text {
  torque = describe_range(limits.target_torque.text(), limits.max_torque.text())
  rise = describe_range(limits.min_rise.text(), limits.max_rise.text())
  "Needs {torque} Nm after a rise of {rise}°"
}

fn describe_range(low: Str, high: Str) -> Text {
  "{low.without_trailing_zeros()}-{high.without_trailing_zeros()}"
}
