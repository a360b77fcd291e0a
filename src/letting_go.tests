// Letting go of the trigger doesn't change a verdict. These tests go from the feed to the screen.
import ./car { Bolt }
import ./fixtures { finish, run_on, sparse_run_on }
import ./limits { Degrees, NewtonMeters }
import ./screens { app_after, screen_after }
import ./shape { Shape }

fn on_b1(corners: [(Int, Int)]) -> Text { run_on("B1", corners) }

// Returns the last run's shape, and the state of B1, after these lines on a new car.
fn outcome(lines: Str) -> (Shape, Bolt) {
  station = app_after("car V1\n{lines}").station
  newest = station.newest else panic("there's no run")
  car = station.car else panic("there's no car")
  (newest.shape, car.bolts[4])
}

fn screen(lines: Str) -> Text { screen_after("car V1\n{lines}") }

test "a second hit that springs back behind its start keeps the pass" {
  lines = on_b1(finish(990)) + sparse_run_on("B1", "0 0, 1.5 47, -0.1 0")
  expect outcome(lines) == (:already_tight, :passed)
  expect not screen(lines).contains("backward")
}

test "a blip that ends behind its start leaves a fault on the rework list" {
  lines = on_b1(finish(200)) + sparse_run_on("B1", "0 0, 0.02 0.1, -0.01 0")
  expect outcome(lines) == (:idle, :failed(:crossed))
  expect screen(lines).contains("B1 Crossed thread")
}

test "going back with force, or by more than the play, is a loosening" {
  samples = each("0 0, -1.5 40, -1.5 0", "0 0, -1.5 -40, -1.5 0", "0 0, -2.01 0")
  lines = on_b1(finish(990)) + sparse_run_on("B1", samples)
  expect outcome(lines) is (:loosened, :loose)
  expect screen(lines).contains("◀ 2° backward")
}

test "going back by just the play, with no force, keeps the pass" {
  expect outcome(on_b1(finish(990)) + sparse_run_on("B1", "0 0, -2 0")) == (:idle, :passed)
}

type Nudge = Degrees where 0 <= it <= 3
type SpringBack = Degrees where 0 <= it <= 2
type Force = NewtonMeters where 0 <= it <= 60

test "springing back within the play changes no verdict, and isn't drawn as backward" (
  turn: Nudge,
  force: Force,
  back: SpringBack,
) {
  before = each("", on_b1(finish(990)), on_b1(finish(200)))
  sprung = before + sparse_run_on("B1", "0 0, {turn} {force}, {turn - back} 0")
  expect outcome(sprung) == outcome(before + sparse_run_on("B1", "0 0, {turn} {force}"))
  expect not screen(sprung).contains("backward")
}
