// The current car's bolt diagram, and the list of its bolts that need rework.
import extra/term_ui as ui
import extra/tui { Frame, Style }
import ./app { App }
import ./bolt { Bolt, State }
import ./plan { Plan }
import ./station { Station }
import ./words

// Each state has its own mark, so that the diagram can be read without color.
data Look { mark: Str, style: Style }

table look(state: State) -> Look {
  :untouched(_) => Look { mark: "·", style: Style {} }
  :loose(_)     => Look { mark: "○", style: Style { color: :black, background: :yellow } }
  :passed(_)    => Look { mark: "✓", style: Style { color: :black, background: :green } }
  :failed(_)    => Look { mark: "✗", style: Style { color: :black, background: :red } }
}

pub fn marked(name: Str, bolt: Bolt) -> Text { "{look(bolt.state).mark}{name}" }

// Says what's wrong with a bolt, unless nothing is.
pub fn problem(bolt: Bolt) -> Str? {
  claim (result is none) == (bolt.state is :passed(_))

  match bolt.state {
    :untouched(_) => "Not tightened"
    :loose(_) => "Loose"
    :passed(_) => none
    :failed(fault) => fault.label
  }
}

const min_columns = 26
const columns_around_diagram = 4

// These are the borders of both panels, and one row of the rework list.
const rows_around_diagram = 5

// Returns the columns and rows that it takes to show the whole diagram, and the list under it.
pub fn least_size(plan: Plan) -> (Size, Size) {
  widest = plan.diagram.map(line => tui.display_width(line)).max() else 0
  (max(widest, min_columns) + columns_around_diagram, plan.diagram.size + rows_around_diagram)
}

// If the diagram needs a `larger_terminal`, a notice takes its place. Part of a diagram could look
// complete while a bolt outside it has failed.
pub fn show(edit app: App, shown_bolt: Size?, larger_terminal: (Size, Size)?) {
  plan = app.station.plan
  width = if larger_terminal is none {
    least_size(plan).0
  } else {
    min_columns + columns_around_diagram
  }

  ui.column(width: :fixed(width), height: :fill, () => {
    ui.panel("Bolts", padding: (1, 0), () => {
      if larger_terminal is some((columns, rows)) {
        notice = "The diagram doesn't fit.\nIt needs a terminal of\n{columns} by {rows}."
        return ui.text(notice, style: Style { color: :yellow, bold: true })
      }

      ui.canvas(
        height: :fixed(plan.diagram.size),
        (edit frame) => draw_diagram(edit frame, app.station, shown_bolt),
      )
    })

    ui.panel(
      "Rework",
      height: :fill,
      padding: (1, 0),
      () => ui.scroll("rework", () => rework_list(app)),
    )
  })

  if ui.is_pressed(:left, help: "previous bolt") { app.pick_next(-1) }
  if ui.is_pressed(:right, help: "next bolt") { app.pick_next(1) }
  if app.picked_bolt() is not none and ui.is_pressed(:escape, help: "newest") {
    app.bolt_pick = none
  }
}

// Says whether this is a bolt's name with the mark that README.md gives its state, in its own
// place.
spec fn marks_bolt(station: Station, at: Int, place: (Int, Int), label: Str, style: Style) -> Bool {
  planned = station.plan.bolts.get(at) else return false
  bolt: Bolt = station.car?.bolts.get(at) else Bolt {}
  mark: Str = match bolt.state {
    :passed(_) => "✓"
    :failed(_) => "✗"
    :loose(_) => "○"
    :untouched(_) => "·"
  }

  place.0 == planned.place.column
    and place.1 == planned.place.row
    and (label == "{mark}{planned.name} " or label == "{mark}{planned.name}◀")
    and (style.background is :green) == (bolt.state is :passed(_))
}

fn draw_diagram(edit frame: Frame, station: Station, shown_bolt: Size?) {
  // Each bolt gets its own mark, and nothing else is drawn but the plan's diagram.
  claim every at in 0..station.plan.bolts.size {
    any Frame.put(_, column, row, label, style) returned _ {
      marks_bolt(station, at, (column, row), label, style)
    }
  }

  claim before Frame.put(_, column, row, text, style) {
    (column == 0 and station.plan.diagram.get(row) == text)
      or any at in 0..station.plan.bolts.size {
        marks_bolt(station, at, (column, row), text, style)
      }
  }

  for row, line in station.plan.diagram { frame.put(0, row, line, Style { dim: true }) }
  for at, planned in station.plan.bolts {
    bolt_look = look(station.bolt_at(at).state)
    is_shown = shown_bolt == at
    label = "{bolt_look.mark}{planned.name}{if is_shown { "◀" } else { " " }}"
    style = Style { ..bolt_look.style, bold: is_shown }
    frame.put(planned.place.column, planned.place.row, label, style)
  }
}

// Bolts that simply haven't been reached aren't rework, so they come last, on one line.
fn rework_list(app: App) {
  car = app.station.car else return
  var to_do = List<Text>(), to_loosen = List<Text>()
  for at, bolt in car.bolts {
    name = app.station.plan.bolts[at].name
    if bolt.state is :untouched(_) { to_do.push(name) }
    if bolt.state is :failed(_) and bolt.depth > 0 {
      to_loosen.push("{name} {words.degrees(bolt.depth)}")
    }

    if bolt.needs_rework() and problem(bolt) is some(label) {
      words.label("{name} {label}", style: Style {
        color: look(bolt.state).style.background,
        bold: true,
      })
    }
  }

  if car.bolts.any(bolt => bolt.state is :failed(_)) { ui.text("Loosen, fix, redo each ✗") }
  if not to_loosen.is_empty() { ui.text("Left to loosen: {to_loosen.join(", ")}") }
  if not to_do.is_empty() {
    ui.text("To do: {to_do.join(" ")}", style: Style { dim: true })
  }
}
