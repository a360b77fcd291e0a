// Second hits on a bolt that has passed. These tests go from the feed to the screen.
import ./fixtures { back, finish, on_b1, stop }
import ./screens { outcome, screen }

fn hit(angle: Int) -> Text { on_b1([(0, 0), (1, 46), (angle, 46)]) }

fn passed() -> Text { on_b1(finish(990)) }

fn expect_pass_kept(lines: Str) {
  expect outcome(lines).0 == :already_tight and screen(lines).contains("✓B1")
}

test "second hits add up until the bolt is loosened, even if the car leaves" {
  for count in 1..=3 { expect_pass_kept(passed() + hit(5).repeat(count)) }

  lines = passed() + hit(5).repeat(3) + each("", "car V2\ncar V1\n") + on_b1([(0, 0), (1, 46)])
  expect outcome(lines) == (:overturned, :failed(:overturned))
  expect_pass_kept(lines + on_b1(back(1100)) + passed() + hit(15))
}

test "a blip or a whole good curve neither adds to the second hits nor clears them" {
  lines = passed() + hit(15) + on_b1(stop(15)) + passed()
  expect_pass_kept(lines)
  expect outcome(lines + hit(1)).0 == :overturned
}

test "a second hit that rises beyond the play has to reach the target" {
  weak: List<(Int, Int)> = each([(0, 0), (1, 9), (14, 9)], [(0, 0), (1, 44), (4, 44)])
  expect outcome(passed() + on_b1(weak)) == (:under_torque, :failed(:under_torque))
  expect_pass_kept(passed() + on_b1([(0, 0), (1, 44), (3, 44)]))
  expect_pass_kept(passed() + on_b1([(0, 0), (1, 45), (4, 45)]))
}

test "a second hit's coasting isn't rise, but it adds to the total" {
  lines = passed() + on_b1([(0, 0), (1, 40), (3, 44), (5, 0)])
  expect_pass_kept(lines + hit(10))
  expect outcome(lines + hit(11)).0 == :overturned
}

test "a weak second hit doesn't hide why a bolt failed" {
  lines = on_b1(finish(200)) + on_b1([(0, 0), (1, 9), (14, 9)]).repeat(each(1, 2))
  expect outcome(lines).0 == :already_tight and screen(lines).contains("B1 Crossed thread")
}
