// The panel that shows one run: its verdict, its curve and its limits.
import extra/term_ui as ui
import extra/tui { Color, Style }
import ./curve { Sample }
import ./judged { JudgedRun }
import ./limits { Limits }
import ./plan { PlannedBolt }
import ./plot
import ./rundown { Rundown }
import ./shape { Shape }
import ./shown_curve { ShownCurve }
import ./station { Station }
import ./words

table shape_color(found: Shape) -> Color {
  :good => :green
  :loosened or :barely_turned or :not_seated or :already_tight => :yellow
  else  => :red
}

pub fn show(station: Station, shown: ShownCurve) {
  planned = station.plan.bolts
  match shown {
    :nothing => show_empty("Curve", "Waiting for the wrench.")
    :no_run_on(bolt) => show_empty(planned[bolt].name, "No curve since this car arrived.")
    :running(run) =>
      show_running(planned[run.bolt], station.bolt_at(run.bolt).rundown(), run.samples)
    :this_visit(run) => show_judged(planned[run.bolt], run)
    :earlier_visit(run) => show_judged(planned[run.bolt], run, "earlier visit")
    :before_this_car(run) => show_judged(planned[run.bolt], run, "before this car")
  }
}

pub fn show_empty(title: Str, message: Str) { words.panel(title, () => ui.text(message)) }

fn show_running(bolt: PlannedBolt, earlier: Rundown, samples: [Sample]) {
  style = Style { bold: true }
  bolt_panel(bolt, none, () => {
    words.label(judged.heading("Running", judged.peak_of(bolt.limits, none, samples)), style: style)
    ui.label("")
    ui.canvas((edit frame) => plot.draw(edit frame, bolt.limits, earlier, samples, style))
  })
}

// `whose` says so if the run isn't from this visit.
fn show_judged(bolt: PlannedBolt, run: JudgedRun, whose: Str? = none) {
  style = style_of(run)
  bolt_panel(bolt, whose, () => {
    words.label(run.heading(), style: style)
    words.label(meaning_of(run))
    if run.figures?.breaches() is some(breaches) { words.paragraph("It {breaches}", style) }
    draw_curve(bolt.limits, run)
  })
}

// A record gives the rest beside this panel.
pub fn show_recorded(bolt: PlannedBolt, run: JudgedRun) {
  bolt_panel(bolt, none, () => {
    words.label(run.heading(), style: style_of(run))
    draw_curve(bolt.limits, run)
  })
}

fn meaning_of(run: JudgedRun) -> Text {
  if run.shape is :loosened and run.outcome.state is :failed(_) {
    return "{words.degrees(run.outcome.depth)} left to loosen. It's still failed."
  }

  run.shape.meaning
}

fn style_of(run: JudgedRun) -> Style { Style { color: shape_color(run.shape), bold: true } }

fn draw_curve(limits: Limits, run: JudgedRun) {
  samples =
    run.samples else return ui.column(height: :fill, () => ui.text("The curve is no longer kept."))
  ui.canvas((edit frame) => plot.draw(edit frame, limits, run.earlier, samples, style_of(run)))
}

fn bolt_panel(bolt: PlannedBolt, whose: Str?, children: fn()) {
  words.panel("{bolt.name}: {bolt.joint}", notice: whose, () => {
    children()
    words.label(describe_limits(bolt.limits), style: Style { color: :cyan })
  })
}

fn describe_limits(limits: Limits) -> Text {
  torque = describe_range(limits.target_torque.text(), limits.max_torque.text())
  rise = describe_range(limits.min_rise.text(), limits.max_rise.text())
  "Needs {torque} Nm after a rise of {rise}°"
}

fn describe_range(low: Str, high: Str) -> Text {
  "{low.without_trailing_zeros()}-{high.without_trailing_zeros()}"
}
