// Telling the wrench's play from a loosening. These tests go from the feed to the screen.
import ./fixtures { finish, on_b1, sparse_run_on }
import ./limits { Degrees, NewtonMeters }
import ./screens { outcome, screen }

test "going back with force, or by more than the play, is a loosening" {
  samples = each("0 0, -1.5 40, -1.5 0", "0 0, -1.5 -40, -1.5 0", "0 0, -2.01 0")
  lines = on_b1(finish(990)) + sparse_run_on("B1", samples)
  expect outcome(lines) is (:loosened, :loose(_))
  expect screen(lines).contains("◀ 2° backward")
}

test "going back by just the play, with no force, keeps the pass" {
  expect outcome(on_b1(finish(990)) + sparse_run_on("B1", "0 0, -2 0"))
    == (:barely_turned, :passed(0))
}

type Turn = Degrees where 0 <= it <= 3
type SpringBack = Degrees where 0 <= it <= 2
type Force = NewtonMeters where 0 <= it <= 60

test "springing back within the play changes no verdict, and isn't drawn as backward" (
  turn: Turn,
  force: Force,
  back: SpringBack,
) {
  before = each("", on_b1(finish(990)), on_b1(finish(200)))
  sprung = before + sparse_run_on("B1", "0 0, {turn} {force}, {turn - back} 0")
  expect outcome(sprung) == outcome(before + sparse_run_on("B1", "0 0, {turn} {force}"))
  expect not screen(sprung).contains("backward")
}
