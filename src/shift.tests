// Plays a shift into the feed's file, and compares the screen with a plain account of it, which is
// written from README.md and NOTES.md. This covers the wiring and the layout, where the proofs
// stop.
import system { FakeDisk }
import ./app { App }
import ./fixtures { sparse_run_on, two_bolts }
import ./follower { Follower }
import ./record
import ./screens { left, render, right }

with Fs, Disk, FileInfo, FileControl = FakeDisk.new()

table Work    | samples: Str                  | turn: Int | last_angle: Int {
  tighten     | "0 1, 50 1, 100 8, 150 47"    | 100       | 150
  finish      | "0 1, 50 8, 100 47"           | 50        | 100
  free_pull   | "0 1, 50 1"                   | 50        | 50
  drag        | "0 1, 25 6, 50 1"             | 50        | 50
  barely_turn | "0 0, 5 1"                    | 5         | 5
  drag_barely | "0 0, 5 6, 15 6"              | 15        | 15
  hit_again   | "0 0, 5 47"                   | 0         | 5
  loosen      | "0 0, -4 -40, -200 0"         | -200      | -200
  back_off    | "0 0, -4 -1, -25 -1"          | -25       | -25
  garble      | "0 1, 50 1, ?, 100 8, 150 47" | 0         | 150
}

type CarId = v1 | v2 | v3
type Side = left | right
type Trouble = garbage | stray_sample | stray_end | unknown_bolt | endless_run(Side)
type Step = scan(CarId) | work(Side, Work) | redo(Side) | redo_both | trouble(Trouble)
type Steps = List<Step> where it.size <= 12

fn Side.label(self) -> Str {
  if self is :left { "L" } else { "R" }
}

fn lines_of(step: Step) -> Text {
  match step {
    :scan(id) => "car {id}\n"
    :work(side, work) => sparse_run_on(side.label(), work.samples)
    :redo(side) => lines_of(:work(side, :loosen)) + lines_of(:work(side, :tighten))
    :redo_both => lines_of(:redo(:left)) + lines_of(:redo(:right))
    :trouble(:garbage) => "c@r\n"
    :trouble(:stray_sample) => "1 2\n"
    :trouble(:stray_end) => "end\n"
    :trouble(:unknown_bolt) => "run Z\n"
    :trouble(:endless_run(side)) => "run {side.label()}\n" + lines_of(:work(side, :barely_turn))
  }
}

data ModelBolt {
  mark: Char = '·',
  turned: Int = 0,
  drags: List<Int> = [],
  hits: Int = 0,
  depth: Int = 0,
}

// Each of its runs is noted as the mark that it left, and its bolt's name.
data ModelCar { id: CarId, bolts: List<ModelBolt>, is_held: Bool = false, runs: List<Text> = [] }

fn ModelBolt.after(self, work: Work) -> ModelBolt {
  is_loosening = work is :loosen | :back_off
  depth = if is_loosening and @mark == '✓' { 0 } else { (@depth + work.last_angle).clamp(0, 200) }
  if is_loosening and @mark == '✗' and depth > 0 { return ModelBolt { ..self, depth } }
  ModelBolt { ..@marked_by(work), depth }
}

fn ModelBolt.marked_by(self, work: Work) -> ModelBolt {
  (turned, failed) = (@turned + work.turn, ModelBolt { mark: '✗' })
  (is_free, hits) = (@mark is '·' | '○', @hits + work.last_angle)
  var drags = copy @drags
  if work is :drag | :drag_barely {
    drags.push(@turned + if work is :drag { 25 } else { 5 })
  }

  match work {
    :loosen | :back_off if not is_free or turned <= 0 => ModelBolt { mark: '○' }
    :loosen | :back_off => ModelBolt { mark: '○', turned, drags: @drags.filter(at => at < turned) }
    :barely_turn | :drag_barely | :hit_again if @mark == '✓' and hits <= 15 => {
      ModelBolt { ..self, hits }
    }
    :barely_turn | :drag_barely if not is_free => failed
    :barely_turn | :drag_barely if turned <= 200 => { ModelBolt { ..self, turned, drags } }
    :garble | :hit_again => failed
    :free_pull | :drag if is_free and turned <= 200 => { ModelBolt { mark: '○', turned, drags } }
    :barely_turn | :drag_barely | :free_pull | :drag => failed
    :tighten | :finish => {
      is_good = 100 <= turned <= 200 and @drags.is_empty()
      if is_good and is_free { ModelBolt { mark: '✓' } } else { failed }
    }
  }
}

fn ModelCar.passes(self) -> Int { @bolts.count(bolt => bolt.mark == '✓') }

fn ModelCar.headline(self) -> Str {
  if @is_held { return "HOLD: CHECK BY HAND" }
  if @bolts.any(bolt => bolt.mark is '○' | '✗') { return "REWORK" }
  if @passes() == 2 { "COMPLETE" } else { "IN PROGRESS" }
}

fn ModelCar.standing(self) -> Str {
  if @is_held { return "On hold" }
  if @passes() < 2 { return "Unfinished" }
  if @runs.any(run => run.starts_with("✗")) { "Complete after rework" } else { "Complete" }
}

fn ModelCar.end_run(edit self, side: Side, bolt: ModelBolt) {
  @bolts[Int(side)] = bolt
  @runs.push("{bolt.mark}{side.label()}")
}

// The cars are in the order that they last arrived, so the last is at the station.
fn take_step(edit cars: List<ModelCar>, step: Step) {
  here = cars.size - 1
  match step {
    :scan(id) => {
      car = cars.first_where(each => each.id == id)
        else ModelCar { id, bolts: [ModelBolt {}, ModelBolt {}] }
      cars = cars.filter(each => each.id != id) + [car]
    }
    :work(side, work) => {
      cars[here].end_run(side, cars[here].bolts[Int(side)].after(work))
      if work is :garble { cars[here].is_held = true }
    }
    :redo(side) => for (mark, depth) in [('○', 0), ('✓', 150)] {
      cars[here].end_run(side, ModelBolt { mark, depth })
    }
    :redo_both => for side in Side.all { take_step(edit cars, :redo(side)) }
    :trouble(trouble) => {
      cars[here].is_held = true
      if trouble is :endless_run(side) {
        cut_off = ModelBolt { mark: '✗', depth: cars[here].bolts[Int(side)].depth }
        for bolt in [cut_off, cut_off.after(:barely_turn)] { cars[here].end_run(side, bolt) }
      }
    }
  }
}

fn expect_screens(edit app: App, cars: [ModelCar]) {
  here = cars[cars.size - 1]
  screen = render(edit app, "1").text().replace("◀", " ")
  expect screen.lines()[2]
    .ends_with(" {here.headline()}   Car {here.id}   {here.passes()} of 2 passed")
  expect screen.contains("COMPLETE") == (here.passes() == 2 and not here.is_held)
  expect screen.contains("│ {here.bolts[0].mark}L  {here.bolts[1].mark}R ")

  unfinished = cars[..cars.size - 1].filter(car => car.is_held or car.passes() < 2).reversed()
  listed = render(edit app, "3").text().lines().filter(line => line.starts_with("│ v"))
  expect listed.size == unfinished.size
  for at, car in unfinished {
    expect listed[at].starts_with("│ {car.id}  {car.passes()}/2")
    expect listed[at].contains("On hold") == car.is_held
  }
}

// `printed` has each car's lines about its runs, as they were after the step before.
fn expect_records(edit app: App, cars: [ModelCar], edit printed: Map<CarId, List<Text>>) {
  headlines = cars.reversed().map(car => "{car.id} {car.standing()} {car.passes()}/2")
  expect screens.listed(render(edit app, "4")) == headlines
  for car in cars {
    report = record.report(app, app.station.listed_car("{car.id}"))
    lines = report.lines()[if car.is_held { 2 } else { 1 }..].map(line => Text(line))
    expect lines[0] == "{car.bolts[0].mark}L {car.bolts[1].mark}R"
    expect lines[1..].map(line => Text(line.cut(' ').0)) == car.runs

    edit earlier = printed.get_or_insert(car.id, [])
    expect lines[1..].first_items(earlier.size) == earlier
    earlier = copy lines[1..]
  }
}

test "the screen agrees with a plain account of the shift, wherever its writes are cut" (
  steps: Steps,
  cut: u8,
) {
  var app = App.new(two_bolts()), follower = Follower.new(), cars = List<ModelCar>()
  var written = "", printed = Map<CarId, List<Text>>()
  for step in [Step.scan(:v1)] + steps {
    lines = lines_of(step)
    begun = lines[..1 + cut % (lines.size - 1)]
    Fs.files["feed"] = concat([written, begun])
    app.link = follower.poll("feed", edit app.station)
    if not begun.ends_with("\n") {
      frame = render(edit app, "4")
      expect not frame.text().contains("COMPLETE")
      expect screens.listed(frame).first_items(1).all(here => not here.contains("Complete"))
    }

    written += lines
    Fs.files["feed"] = copy written.bytes
    app.link = follower.poll("feed", edit app.station)
    take_step(edit cars, step)
    expect_screens(edit app, cars)
    expect_records(edit app, cars, edit printed)
  }
}
