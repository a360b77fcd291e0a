// One car's record on the screen, with the curve of the run that's picked.
import extra/term_ui as ui
import extra/tui { Style }
import ./app { App }
import ./car { Car }
import ./curve_panel
import ./record
import ./words

const max_summary_rows = 5

// Returns the run that's picked now.
pub fn show(app: App, car: Car, picked: Size) -> Size {
  summary(app, car)
  if car.runs.is_empty() {
    curve_panel.show_empty("Runs", "No run has ended on this car.")
    return picked
  }

  plan = app.station.plan
  var now_picked = picked
  ui.row(height: :fill, () => {
    words.panel("Run {picked + 1} of {car.runs.size}", () => {
      now_picked = ui.list("runs", car.runs.size, picked, at => {
        show_parts(record.run_parts(plan, car.runs[at]))
      })
    })

    run = car.runs[now_picked]
    curve_panel.show_recorded(plan.bolts[run.bolt], run)
  })

  now_picked
}

// A long id, a long reason or a plan with many bolts mustn't take the runs' room, so this scrolls.
fn summary(app: App, car: Car) {
  text = record.summary(app, car).join("\n")
  ui.with_size(height: :fit, (columns, _) => {
    // It's wrapped here so that its height is known. The last column is for the scroll bar.
    rows = words.wrap(text, columns - 1)
    ui.scroll(
      "summary",
      takes_focus: false,
      height: :fixed(min(rows.size, max_summary_rows)),
      () => {
        for row in rows { ui.label(row, style: Style { bold: true }) }
      },
    )

    if rows.size > max_summary_rows {
      if ui.is_pressed(:left, help: "back") { ui.scroll_by("summary", -1) }
      if ui.is_pressed(:right, help: "more of the summary") { ui.scroll_by("summary", 1) }
    }
  })
}

fn show_parts(parts: [Text]) {
  ui.text(parts[0])
  for part in parts[1..] {
    ui.row(() => {
      ui.label("", width: :fixed(2))
      ui.text(part, width: :fill)
    })
  }
}
