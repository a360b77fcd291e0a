// A car's record in words, which the screen and the report share.
import ./app { App }
import ./bolts
import ./car { Car }
import ./judged { JudgedRun }
import ./plan { Plan }

pub table Standing | label: Str              | is_complete: Bool {
  on_hold          | "On hold"               | false
  unfinished       | "Unfinished"            | false
  complete         | "Complete"              | true
  reworked         | "Complete after rework" | true
}

// The car at the station goes by the banner, since a run or half a line may yet undo a pass.
pub fn standing(app: App, car: Car) -> Standing {
  claim (result is :on_hold) == (car.hold is not none)
  claim if app.station.find_car(car.id) == car {
    result.is_complete
      == (car.hold is none
        and car.bolts.size == app.station.plan.bolts.size
        and (every bolt in car.bolts { bolt.state is :passed(_) })
        and if app.station.car?.id == car.id { app.link is :live and app.station.run is none })
  }

  claim (result is :reworked)
    == (result.is_complete and any run in car.runs { run.outcome.state is :failed(_) })

  if car.hold is not none { return :on_hold }
  is_complete = if app.station.car?.id == car.id {
    app.status() is :complete
  } else {
    car.is_complete()
  }

  if not is_complete { return :unfinished }
  if car.runs.any(run => run.outcome.state is :failed(_)) { :reworked } else { :complete }
}

pub fn headline(app: App, car: Car) -> Text {
  "{car.id} {standing(app, car).label} {car.accepted()}/{car.bolts.size}"
}

// Returns the lines that come before the runs.
pub fn summary(app: App, car: Car) -> List<Text> {
  var lines: List<Text> = [headline(app, car)]
  if car.hold is some(reason) { lines.push(reason) }
  marks = List.filled_by(car.bolts.size, at => {
    bolts.marked(app.station.plan.bolts[at].name, car.bolts[at])
  })

  lines.push(marks.join(" "))
  lines
}

// Returns a run's mark and heading, and then any figures and broken limits.
pub fn run_parts(plan: Plan, run: JudgedRun) -> List<Text> {
  var parts: List<Text> = ["{bolts.marked(plan.bolts[run.bolt].name, run.outcome)} {run.heading()}"]
  if run.figures is some(figures) {
    parts.push(figures.angles())
    if figures.breaches() is some(breaches) { parts.push(breaches) }
  }

  parts
}

pub fn report(app: App, car: Car) -> Text {
  runs = car.runs.map(run => run_parts(app.station.plan, run).join(", "))
  (summary(app, car) + runs).join("\n") + "\n"
}
