// Coasting as the wrench lets go isn't part of the rise. These tests go from the feed to the
// screen.
import ./fixtures { on_b1 }
import ./limits { Degrees, NewtonMeters }
import ./plan { Plan }
import ./screens { app_after, outcome, render, screen }

const example_plan: [u8] = embed "../examples/plan.json"

// A free rundown that seats at 990 degrees, and then these corners.
fn seated(rise: [(Int, Int)]) -> Text {
  rundown: List<(Int, Int)> = [(0, 0), (10, 1), (960, 1), (990, 8)]
  on_b1(rundown + rise)
}

test "coasting doesn't pass a rise that's too stiff" {
  lines = seated([(1028, 48), (1030, 0)])
  expect outcome(lines) == (:stiff, :failed(:stiff))
  expect screen(lines).contains("rise 38°")
}

test "coasting doesn't fail a rise that's nearly too soft" {
  lines = seated([(1069, 48), (1071, 0)])
  expect outcome(lines).0 == :good and screen(lines).contains("rise 79°")
}

test "the rise ends with the last sample that's within max_fall of the peak" {
  lines = seated([(1029, 49), (1030, 45), (1031, 0)])
  expect outcome(lines).0 == :good and screen(lines).contains("rise 40°")
  expect outcome(lines.replace("1030.00 45.00", "1030.00 44.99")).0 == :stiff
}

test "letting go more than the play past the peak is still a stripped thread" {
  expect outcome(seated([(1050, 48), (1053, 0)])).0 == :stripped
}

test "coasting doesn't flatten the short rise of a hard joint" {
  hard_joints = example_plan.utf8_lossy()
    .replace(`"min_rise": 40, "max_rise": 80`, `"min_rise": 4, "max_rise": 12`)
    .replace(`"max_step": 10`, `"max_step": 4`)
  var app = app_after("car V1\n" + seated([(996, 48), (998, 0)]), Plan.from_json(hard_joints))
  shown = render(edit app).text()
  expect shown.contains("Good, peak") and shown.contains("rise 6°")
}

type Rise = Int where 36 <= it <= 84
type Peak = Int where 44 <= it <= 53
type Knee = Int where 30 <= it <= 43
type Coast = Degrees where 0 <= it <= 2
type Drop = NewtonMeters where 4.01 <= it <= 44
type Coasting = List<(Coast, Drop)> where 1 <= it.size <= 4

test "coasting changes no verdict, figure or trend, even if the wrench then takes hold again" (
  rise: Rise,
  knee: Knee,
  peak: Peak,
  coasting: Coasting,
  takes_hold: Bool,
) {
  // The knee makes some of these rises flatten out.
  end = 990 + rise
  plain = seated([(end - 20, knee), (end, peak)])
  var tail =
    coasting.map(((coast, drop)) => { "{Degrees(end) + coast} {NewtonMeters(peak) - drop}\n" })

  if takes_hold { tail.push("{end} {peak}\n") }
  coasted = plain.replace("end\n", tail.join("") + "end\n")
  expect outcome(coasted) == outcome(plain)
  expect screen(coasted).contains("rise {rise}°")
  expect app_after(coasted).station.history.trends() == app_after(plain).station.history.trends()
}
