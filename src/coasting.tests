// Coasting as the wrench lets go isn't part of the rise. These tests go from the feed to the
// screen.
import ./fixtures { finish, on_b1 }
import ./limits { Degrees, NewtonMeters }
import ./plan { Plan, example_source }
import ./screens { app_after, outcome, screen }

test "coasting doesn't pass a rise that's too stiff" {
  lines = on_b1(finish(990, [(38, 48), (40, 0)]))
  expect outcome(lines) == (:stiff, :failed(:stiff))
  expect screen(lines).contains("rise 38°")
}

test "coasting doesn't fail a rise that's nearly too soft" {
  lines = on_b1(finish(990, [(79, 48), (81, 0)]))
  expect outcome(lines).0 == :good and screen(lines).contains("rise 79°")
}

test "the rise ends with the last sample that's within max_fall of the peak" {
  lines = on_b1(finish(990, [(39, 49), (40, 45), (41, 0)]))
  expect outcome(lines).0 == :good and screen(lines).contains("rise 40°")
  expect outcome(lines.replace("1030.00 45.00", "1030.00 44.99")).0 == :stiff
}

test "letting go more than the play past the peak is still a stripped thread" {
  expect outcome(on_b1(finish(990, [(60, 48), (63, 0)]))).0 == :stripped
}

test "coasting doesn't flatten the short rise of a hard joint" {
  hard_joints = example_source.utf8_lossy()
    .replace(`"min_rise": 40, "max_rise": 80`, `"min_rise": 4, "max_rise": 12`)
    .replace(`"max_step": 10`, `"max_step": 4`)
  shown = screen(on_b1(finish(990, [(6, 48), (8, 0)])), plan: Plan.from_json(hard_joints))
  expect shown.contains("Good, peak") and shown.contains("rise 6°")
}

type Rise = Int where 36 <= it <= 84
type Peak = Int where 44 <= it <= 53
type Knee = Int where 30 <= it <= 43
type Coast = Degrees where 0 <= it <= 2
type Drop = NewtonMeters where 4.01 <= it <= 44
type Coasting = List<(Coast, Drop)> where 1 <= it.size <= 4

test "coasting changes no verdict, figure or trend, even if the wrench then takes hold again" (
  rise: Rise,
  knee: Knee,
  peak: Peak,
  coasting: Coasting,
  takes_hold: Bool,
) {
  // The knee makes some of these rises flatten out.
  end = 990 + rise
  plain = on_b1(finish(990, [(rise - 20, knee), (rise, peak)]))
  var tail =
    coasting.map(((coast, drop)) => { "{Degrees(end) + coast} {NewtonMeters(peak) - drop}\n" })

  if takes_hold { tail.push("{end} {peak}\n") }
  coasted = plain.replace("end\n", tail.join("") + "end\n")
  expect outcome(coasted) == outcome(plain)
  expect screen(coasted).contains("rise {rise}°")
  expect app_after(coasted).station.history.trends() == app_after(plain).station.history.trends()
}
