// What the screen shows, and what each key does.
import extra/term_ui as ui
import extra/tui { Frame, Style }
import ./app { App, Page }
import ./banner
import ./bolts
import ./car_lists
import ./curve_panel
import ./plan { Plan }
import ./record_page
import ./trends_page
import ./words

// This runs again after every key or timer, so change the state only inside a handler.
pub fn show(edit app: App) {
  header(edit app)
  banner.show(app)
  match app.page {
    :station => station_page(edit app)
    :trends => trends_page.show(app.station, edit app.picked_trend)
    :unfinished | :cars => browse(edit app)
  }

  if not app.browser.is_typing() and ui.is_pressed(:char('q'), help: "quit") { ui.quit() }
  ui.key_help()
}

fn header(edit app: App) {
  ui.canvas(height: :fixed(1), (edit frame) => draw_header(edit frame, app))
  for page in Page.all {
    if ui.is_pressed(:char(page.key)) { app.turn_to(page) }
  }
}

// The station's name gets the room that the pages' names leave.
fn draw_header(edit frame: Frame, app: App) {
  var column = max(frame.columns - Page.all.sum(page => tab(app, page).size), 0)
  frame.put(0, 0, words.fit(" {app.station.plan.station}", column), Style { bold: true })
  for page in Page.all {
    name = tab(app, page)
    words.put(edit frame, column, 0, name, Style { reverse: page == app.page })
    column += name.size
  }
}

fn tab(app: App, page: Page) -> Text {
  count = app.station.unfinished_ids.size
  badge = if page is :unfinished and count > 0 { " ({count})" } else { "" }
  " {page.key} {page.title}{badge} "
}

fn browse(edit app: App) {
  var browser = app.current_browser()
  if browser.picked_car is some(id) and browser.picked_run is some(run) {
    browser.picked_run = record_page.show(app, app.station.listed_car(id), run)
    if ui.is_pressed(:escape, help: "list") { browser.picked_run = none }
  } else if app.page is :unfinished {
    car_lists.unfinished_page(app, edit browser)
  } else {
    car_lists.cars_page(app, edit browser)
  }

  app.browser = browser
}

fn station_page(edit app: App) {
  ui.with_size((columns, rows) => ui.row(height: :fill, () => {
    shown = app.shown_curve()
    curve_panel.show(app.station, shown)
    bolts.show(edit app, shown.bolt(), terminal_needed(app.station.plan, columns, rows))
  }))

  trends_page.rising_line(app.station)
}

const least_terminal = (80, 24)
const least_plot_columns = 24

// The header, the banner, the line of rising shapes and the key help take these.
const rows_around_page = 7

// Returns the terminal size to ask for, unless the diagram fits beside the plot in this much room.
fn terminal_needed(plan: Plan, columns: Size, rows: Size) -> (Size, Size)? {
  (width, height) = bolts.least_size(plan)
  if width + least_plot_columns <= columns and height <= rows { return none }
  (
    max(width + least_plot_columns, least_terminal.0),
    max(height + rows_around_page, least_terminal.1),
  )
}
