// A pretend assembly line. It writes the same lines as a real controller, and the station judges
// them in the same way.
import random { Rng }
import extra/term_ui as ui
import extra/tui { Style }
import ./app { App }
import ./car { Car }
import ./station { Station }
import ./wrench { Work }

const tick = 40ms
const ticks_between_runs = 35
const earlier_cars = 24

// From this car on, one bolt's thread is often crossed, so that there's a trend to find.
const first_troubled_car = 15
const troubled_bolt = 5

pub type Demo {
  rng: Rng,
  // The lines that the wrench has yet to send.
  pending: Deque<Text> = Deque(),
  car_number: Int = 0,
  is_automatic: Bool = true,
  idle_ticks: Int = 0,
}

// Begins partway through a shift.
pub fn Demo.start(edit station: Station) -> Demo {
  var demo = Demo { rng: random.new(7) }
  while demo.car_number <= earlier_cars {
    demo.work_unaided(edit station)
    demo.finish_run(edit station)
  }

  demo
}

fn current_car(station: Station) -> read Car { station.car else panic("the demo always has a car") }

fn Demo.next_car(edit self, edit station: Station) {
  @finish_run(edit station)
  @car_number += 1
  station.read_line("car DEMO-{@car_number.zero_pad(3)}")
}

// Whatever is meant, running the wrench forward on a tight bolt just hits it again.
fn Demo.begin_run(edit self, edit station: Station, bolt: Size, meant: Work) {
  is_tight = current_car(station).bolts[bolt].is_tight()
  work: Work = if is_tight and meant is not :loosen { :hit_again } else { meant }
  for sample in wrench.make_run(work, station.plan.bolts[bolt].limits, edit @rng) {
    @pending.push_back("{sample.angle} {sample.torque}")
  }

  @pending.push_back("end")
  station.read_line("run {station.plan.bolts[bolt].name}")
}

fn Demo.finish_run(edit self, edit station: Station) {
  while @pending.pop_front() is some(line) { station.read_line(line) }
}

// Does the next thing that an operator would, with the occasional mistake.
fn Demo.work_unaided(edit self, edit station: Station) {
  if station.car is none { return @next_car(edit station) }
  bolts = current_car(station).bolts
  bolt = bolts.find_where(each => each.state is not :passed(_)) else return @next_car(edit station)
  if bolts[bolt].is_tight() {
    // Now and then, the line moves on before the rework is done.
    if @rng.chance(0.15) { return @next_car(edit station) }
    return @begin_run(edit station, bolt, :loosen)
  }

  if bolt > 0 and @rng.chance(0.03) { return @begin_run(edit station, bolt - 1, :hit_again) }
  is_troubled = bolt == troubled_bolt and @car_number >= first_troubled_car
  if @rng.chance(if is_troubled { 0.5 } else { 0.005 }) {
    return @begin_run(edit station, bolt, :cross)
  }

  @begin_run(edit station, bolt, if @rng.chance(0.02) { :strip } else { :tighten })
}

// A real wrench slows down once the bolt seats, and so does this one.
fn Demo.advance(edit self, edit station: Station) {
  for _ in 0..max(@pending.size / 10, 2) {
    station.read_line(@pending.pop_front() else break)
    @idle_ticks = 0
  }

  @idle_ticks += 1
  if @is_automatic and @idle_ticks > ticks_between_runs {
    @idle_ticks = 0
    @work_unaided(edit station)
  }
}

// The work is done on the bolt that the viewer picked. Otherwise new work goes to the next free
// bolt, and a second hit or a loosening to the last one that was touched.
fn Demo.work_by_hand(edit self, edit app: App, work: Work) {
  @is_automatic = false
  @finish_run(edit app.station)
  free = current_car(app.station).bolts.find_where(bolt => not bolt.is_tight())
  shown = app.shown_curve().bolt()
  usual = if work is :hit_again | :loosen { shown } else { free else shown }
  bolt = app.picked_bolt() else usual else 0
  @begin_run(edit app.station, bolt, work)
}

const work_keys: [(Char, Work); 5] = [
  ('t', :tighten),
  ('x', :cross),
  ('s', :strip),
  ('h', :hit_again),
  ('l', :loosen),
]

pub fn Demo.show(edit self, edit app: App) {
  if ui.every("demo", tick) { @advance(edit app.station) }
  for (key, work) in work_keys {
    if ui.is_pressed(:char(key)) { @work_by_hand(edit app, work) }
  }

  if ui.is_pressed(:char('a')) { @is_automatic = not @is_automatic }
  if ui.is_pressed(:char('n')) {
    @is_automatic = false
    @next_car(edit app.station)
  }

  keys = "t tighten  x cross  s strip  h hit again  l loosen  n next car"
  ui.label(" DEMO {keys}  a auto {if @is_automatic { "on" } else { "off" }}", style: Style {
    reverse: true,
  })
}
