// Curves and limits that several modules' tests share.
import json
import ./curve { Sample }
import ./limits { Angle, Limits, Torque }
import ./plan { Plan, example_source }

pub const m10 = Limits {
  seat_torque: 8,
  target_torque: 45,
  max_torque: 52,
  min_rundown: 540,
  max_rundown: 1440,
  max_drag: 4,
  seating_angle: 30,
  min_rise: 40,
  max_rise: 80,
  max_fall: 4,
  min_final_slope: 0.2,
  rehit_angle: 15,
  play: 2,
  max_step: 10,
}

// With two bolts and short curves, a few random steps are enough to complete a car.
pub fn two_bolts() -> Plan {
  Plan.from_json(
    `{"station": "S", "diagram": ["[L] [R]"], "joints": [{"name": "J",`
      + `"bolts": ["L", "R"], "limits": {"seat_torque": 8, "target_torque": 45, "max_torque": 52,`
      + `"min_rundown": 100, "max_rundown": 200, "max_drag": 4, "seating_angle": 10,`
      + `"min_rise": 50, "max_rise": 60, "max_fall": 4, "min_final_slope": 0.2, "rehit_angle": 15,`
      + `"play": 2, "max_step": 50}}]}`
  )
}

// Returns the feed's lines for a good run on one of those two bolts.
pub fn tighten(bolt: Str) -> Text { sparse_run_on(bolt, "0 1, 50 1, 100 8, 150 47") }

pub fn loosen(bolt: Str) -> Text { sparse_run_on(bolt, "0 0, -4 -40, -150 0") }

// Returns the example plan's file, with this start_angle on the B bolts.
pub fn with_start_angle(angle: Str) -> List<u8> {
  example_source.replace(`"seat_torque": 8,`, "\"start_angle\": {angle}, \"seat_torque\": 8,")
}

// Returns a plan of M10 bolts that are named B1, B2 and so on.
pub fn numbered_plan(count: Size, per_row: Size) -> Plan {
  bolts = List.filled_by(count, at => "B{at + 1}")
  diagram = bolts.map(bolt => "[{bolt}]").chunks(per_row).map(row => row.join(" "))
  joint = "\{\"name\": \"M10\", \"bolts\": {json.encode(bolts)}, \"limits\": {json.encode(m10)}}"
  Plan.from_json(
    "\{\"station\": \"S\", \"diagram\": {json.encode(diagram)}, \"joints\": [{joint}]}"
  )
}

// Returns a sample for each degree along the straight lines through these (angle, torque) corners.
pub fn through(corners: [(Int, Int)]) -> List<Sample> {
  var samples = List<Sample>()
  for i, (angle, torque) in corners {
    if i > 0 {
      (from_angle, from_torque) = corners[i - 1]
      steps = (angle - from_angle).abs()
      for step in 1..steps {
        samples.push(Sample {
          angle: Angle(from_angle + step * (angle - from_angle).sign()),
          torque: Torque.units(from_torque * 100 + (torque - from_torque) * 100 * step / steps),
        })
      }
    }

    samples.push(Sample { angle: Angle(angle), torque: Torque(torque) })
  }

  samples
}

// These corners suit the example plan's A bolts, and `good_b` suits its B bolts.
pub const good_a: List<(Int, Int)> = [(0, 1), (800, 2), (820, 15), (900, 95)]
pub const good_b: List<(Int, Int)> = [(0, 1), (590, 1), (600, 8), (660, 47)]
pub const crossed: List<(Int, Int)> = [(0, 1), (100, 2), (400, 95)]
pub const second_hit: List<(Int, Int)> = [(0, 0), (5, 47)]
pub const loosening: List<(Int, Int)> = [(0, 0), (-4, -40), (-90, 0)]

// Its torque is first above a B bolt's max_drag at 12 degrees.
pub const dragging: List<(Int, Int)> = [(0, 0), (20, 7), (300, 7)]

// A B bolt binds early, and is let go 200 degrees in. That's a crossed thread.
pub const binds_early: List<(Int, Int)> = [(0, 0), (100, 1), (110, 9), (200, 9)]

// It's Barely turned, and drags for most of the way.
pub const barely_dragging: List<(Int, Int)> = [(0, 0), (2, 7), (15, 7)]

// On a B bolt, this breaks target_torque, min_rundown, max_drag, max_rise, max_fall and
// min_final_slope.
pub const breaks_six_limits: List<(Int, Int)> = [
  (0, 0),
  (20, 7),
  (199, 7),
  (200, 8),
  (220, 30),
  (225, 20),
  (300, 30),
]

// A free pull that's let go at this angle.
pub fn stop(angle: Int) -> List<(Int, Int)> { [(0, 0), (10, 1), (angle, 1)] }

const good_rise: List<(Int, Int)> = [(60, 48)]

// The end of a B bolt's rundown, and then a rise, whose angles count from the seat.
pub fn seating(seat: Int, rise: [(Int, Int)] = good_rise) -> List<(Int, Int)> {
  start: List<(Int, Int)> = [(seat - 30, 1), (seat, 8)]
  start + rise.map(((angle, torque)) => (seat + angle, torque))
}

// A free pull on a B bolt that seats at this angle, and then rises.
pub fn finish(seat: Int, rise: [(Int, Int)] = good_rise) -> List<(Int, Int)> {
  start: List<(Int, Int)> = [(0, 0), (10, 1)]
  start + seating(seat, rise)
}

// Backs a free bolt off by this angle.
pub fn back(angle: Int) -> List<(Int, Int)> { [(0, 0), (-1, -1), (-angle, -1)] }

// Returns the feed's lines for a run with just these samples, such as "0 0, 1.5 47".
pub fn sparse_run_on(bolt: Str, samples: Str) -> Text {
  "run {bolt}\n{samples.replace(", ", "\n")}\nend\n"
}

// Returns the feed's lines for one run.
pub fn run_on(bolt: Str, corners: [(Int, Int)]) -> Text { sampled_run_on(bolt, through(corners)) }

pub fn on_b1(corners: [(Int, Int)]) -> Text { run_on("B1", corners) }

pub fn sampled_run_on(bolt: Str, samples: [Sample]) -> Text {
  lines = samples.map(sample => "{sample.angle} {sample.torque}\n").join("")
  "run {bolt}\n{lines}end\n"
}

// Returns a good run on each of these bolts, such as "A1 B2".
pub fn good_runs(bolts: Str) -> Text {
  bolts.words()
    .map(bolt => run_on(bolt, if bolt.starts_with("A") { good_a } else { good_b }))
    .join("")
}

// A good run on every bolt but B1.
pub fn the_rest() -> Text { good_runs("A1 A2 A3 A4 B2 B3 B4") }

pub fn complete_car(id: Str) -> Text { "car {id}\n" + good_runs("A1 A2 A3 A4 B1 B2 B3 B4") }

// One good car, and then four that each leave with B2 crossed.
pub fn worsening_shift() -> Text {
  complete_car("V0") + [1, 2, 3, 4].map(n => "car V{n}\n" + run_on("B2", crossed)).join("")
}

// A1 has passed, B1 is loose, and the newest run crossed A2.
pub fn mixed_car() -> Text {
  "car V1\n" + good_runs("A1 B1") + run_on("B1", loosening) + run_on("A2", crossed)
}
