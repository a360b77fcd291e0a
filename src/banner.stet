// The strip across the top, which says from a distance whether the car may leave.
import extra/term_ui as ui
import extra/tui { Color, Frame, Style }
import ./app { App, Status }
import ./words

data Message { headline: Str, detail: Text, color: Color }

// Says whether the station can vouch for the car, without going by its status.
spec fn may_leave(app: App) -> Bool {
  app.link is :live
    and app.station.run is none
    and app.station.car is some(car)
    and car.hold is none
    and car.bolts.size == app.station.plan.bolts.size
    and every bolt in car.bolts { bolt.state is :passed(_) }
}

fn message(app: App) -> Message {
  claim (result.headline == "COMPLETE") == may_leave(app)
  claim (result.color is :green) == may_leave(app)
  claim match app.status() {
    :feed_lost(reason) => result.headline == "FEED LOST" and result.detail == reason
    :catching_up => result.headline == "CATCHING UP"
    :no_car => result.headline == "NO CAR"
    :on_hold(reason) => result.headline == "HOLD: CHECK BY HAND" and result.detail == reason
    :rework => result.headline == "REWORK"
      and result.detail == "Before it leaves, redo {rework_names(app).join(" ")}"
    :in_progress => result.headline == "IN PROGRESS"
    :complete => result.headline == "COMPLETE"
  }

  match app.status() {
    :feed_lost(reason) => Message { headline: "FEED LOST", detail: reason, color: :magenta }
    :catching_up => Message { headline: "CATCHING UP", detail: "Reading the feed", color: :white }
    :no_car => Message {
      headline: "NO CAR",
      detail: app.station.last_problem else "Nothing counts until a car is scanned",
      color: :white,
    }
    :on_hold(reason) => Message { headline: "HOLD: CHECK BY HAND", detail: reason, color: :magenta }
    :rework => Message {
      headline: "REWORK",
      detail: "Before it leaves, redo {rework_names(app).join(" ")}",
      color: :red,
    }
    :in_progress => Message { headline: "IN PROGRESS", detail: "Not ready to leave", color: :cyan }
    :complete => Message { headline: "COMPLETE", detail: "Every bolt has passed", color: :green }
  }
}

fn rework_names(app: App) -> List<Text> {
  claim if app.station.car is some(car) {
    result
      == range_list(0, car.bolts.size)
        .filter(at => car.bolts[at].state is :loose(_) | :failed(_))
        .map(at => app.station.plan.bolts[at].name)
  }

  car = app.station.car else return []
  var names = List<Text>()
  for at, bolt in car.bolts {
    if bolt.needs_rework() { names.push(app.station.plan.bolts[at].name) }
  }

  names
}

// Each row of a glyph is two pixels high.
table glyph(char: Char) -> Str {
  '0'  => "▄▄▄,█ █,█▄█"
  '1'  => " ▄ ,▀█ ,▄█▄"
  '2'  => "▄▄▄,▄▄█,█▄▄"
  '3'  => "▄▄▄, ▄█,▄▄█"
  '4'  => "▄ ▄,█▄█,  █"
  '5'  => "▄▄▄,█▄▄,▄▄█"
  '6'  => "▄▄▄,█▄▄,█▄█"
  '7'  => "▄▄▄,  █,  █"
  '8'  => "▄▄▄,█▄█,█▄█"
  '9'  => "▄▄▄,█▄█,▄▄█"
  else => "  ▄, ▄▀,▄▀ "
}

const glyph_columns = 4

pub fn show(app: App) {
  ui.canvas(height: :fixed(4), (edit frame) => draw(edit frame, app))
}

fn draw(edit frame: Frame, app: App) {
  // Every part of the banner has the message's color.
  claim before Frame.put(_, _, _, _, style) { style.background == message(app).color }

  // The words are the message's, and the count is of the bolts that have passed, out of the plan's.
  claim any words.put(_, _, row, text, _) returned _ { row == 2 and text == message(app).detail }
  claim if app.station.car is some(car) {
    passes = car.bolts.count(bolt => bolt.state is :passed(_))
    required = app.station.plan.bolts.size
    (any words.put(_, _, row, text, _) returned _ {
      row == 1 and text == "{message(app).headline}   Car {car.id}   {passes} of {required} passed"
    }) and any draw_large(_, text, _) returned _ { text == "{passes}/{required}" }
  } else {
    any words.put(_, _, row, text, _) returned _ { row == 1 and text == message(app).headline }
  }

  shown = message(app)
  style = Style { color: :black, background: shown.color }
  for row in 0..frame.rows { frame.put(0, row, " ".repeat(frame.columns), style) }

  var text_column = 2, headline = Text(shown.headline)
  if app.station.car is some(car) {
    count = "{car.accepted()}/{car.bolts.size}"
    draw_large(edit frame, count, style)
    text_column += count.size * glyph_columns + 2
    headline.add("   Car {car.id}   {car.accepted()} of {car.bolts.size} passed")
  }

  words.put(edit frame, text_column, 1, headline, Style { ..style, bold: true })
  words.put(edit frame, text_column, 2, shown.detail, style)
}

// Part of the count would read as another, so it's left out unless it all fits.
fn draw_large(edit frame: Frame, text: Str, style: Style) {
  if 1 + text.size * glyph_columns > frame.columns { return }
  for at, char in text.char_list() {
    for row, pixels in glyph(char).split(',').list() {
      frame.put(2 + at * glyph_columns, row, pixels, style)
    }
  }
}
