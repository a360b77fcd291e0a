// The two lists of cars: those that left unfinished, and all of them.
import unicode
import extra/term_ui as ui
import extra/tui { Style }
import ./app { App, Browser }
import ./bolts
import ./car { Car }
import ./record
import ./station { Station }
import ./words

pub fn unfinished_page(app: App, edit browser: Browser) {
  station = app.station
  ids = station.unfinished_ids
  title =
    "{ids.size.with_commas()} of {station.departed.size.with_noun("car", "cars")} left unfinished"
  words.panel(title, padding: (1, 0), () => {
    pick_from(app, ids, edit browser, car => unfinished_car(station, car))
  })
}

fn unfinished_car(station: Station, car: Car) {
  var problems = List<Text>()
  if car.hold is some(reason) { problems.push("On hold ({reason})") }
  for at, bolt in car.bolts {
    if bolts.problem(bolt) is some(label) { problems.push("{station.plan.bolts[at].name} {label}") }
  }

  ui.styled_text([
    tui.Run { text: "{car.id}  {car.accepted()}/{car.bolts.size}  ", style: Style { bold: true } },
    tui.Run { text: problems.join(", ") },
  ])
}

pub fn cars_page(app: App, edit browser: Browser) {
  ids = app.station.arrivals
  if browser.search is some(typed) { return search_page(app, typed, edit browser) }
  words.panel(ids.size.with_noun("car", "cars"), padding: (1, 0), () => {
    pick_from(app, ids, edit browser, car => ui.text(record.headline(app, car)))
  })

  if ui.is_pressed(:char('/'), help: "search") { browser.search = "" }
}

fn search_page(app: App, typed: Str, edit browser: Browser) {
  (all, wanted) = (app.station.arrivals, unicode.fold_simple(typed))
  ids = all.filter(id => unicode.fold_simple(id).contains(wanted))
  if browser.picked_car is some(id) and not ids.has(id) { browser.picked_car = none }
  title = "{ids.size.with_commas()} of {all.size.with_noun("car", "cars")}"
  words.panel(title, padding: (1, 0), () => {
    words.label("Search: {typed}▏", style: Style { color: :cyan, bold: true })
    pick_from(app, ids, edit browser, car => ui.text(record.headline(app, car)))
  })

  // These keys are taken before any shortcut, even the demo's, can see them.
  ui.intercept_keys(event => {
    edit search = browser.search else return false
    match event {
      :key(:char(char), :plain) => search.push_char(char)
      :key(:backspace, _) | :key(:char('h'), :ctrl) => _ = search.pop()
      :paste(text) => search.add(text.trim())
      else => return false
    }

    true
  })

  if ui.is_pressed(:escape, help: "end the search") { browser.search = none }
}

// Lists these cars from the last to the first. The pick is an id and not a row, so it stays with
// its car as others come and go. If that car leaves the list, it keeps a row at the top.
fn pick_from(app: App, ids: [Text], edit browser: Browser, show_car: fn(Car)) {
  position = if browser.picked_car is some(id) {
    ids.find_last_where(each => each == id)
  } else {
    none
  }

  has_left = browser.picked_car is not none and position is none
  last_row = if has_left { ids.size } else { ids.size - 1 }
  before = if position is some(at) { last_row - at } else { 0 }
  picked_row = ui.list("cars", last_row + 1, before, row => {
    id = ids.get(last_row - row) else return ui.text("The picked car is no longer in this list.")
    show_car(app.station.listed_car(id))
  })

  is_opened = last_row >= 0 and ui.is_pressed(:enter, help: "record")

  // A backlog's first car is soon far from the top, so it isn't picked unless the viewer asks.
  if app.link is :catching_up and picked_row == before and not is_opened { return }
  if ids.get(last_row - picked_row) is some(id) { browser.picked_car = id }
  if is_opened and browser.picked_car is some(id) {
    browser.picked_run = max(app.station.listed_car(id).runs.size - 1, 0)
  }
}
