// Backing off a bolt that hasn't seated. These tests go from the feed to the screen.
import ./fixtures { back, dragging, finish, on_b1, sparse_run_on, stop }
import ./screens { outcome, screen }

fn expect_good(lines: Str, rundown: Int) {
  expect outcome(lines).0 == :good and screen(lines).contains("rundown {rundown}°")
}

test "drag is forgotten only once it has been backed over" {
  (drag, last) = (on_b1(dragging), on_b1(finish(690)))
  expect outcome(drag + on_b1(back(each(3, 287))) + last).0 == :crossed
  expect_good(drag + on_b1(back(288)) + last, 702)
  expect_good(drag + on_b1(back(200)) + on_b1(back(900)) + last, 690)
}

test "backing off takes just its own angle off the rundown" {
  expect_good(on_b1(stop(600)) + on_b1(back(180)) + on_b1(finish(530)), 950)
  lines = on_b1(stop(900)) + on_b1(back(3))
  expect_good(lines + on_b1(finish(543)), 1440)
  expect outcome(lines + on_b1(finish(544))).0 == :late_seat
}

test "loosening a bolt that has passed or failed starts its rundown afresh" {
  lines = on_b1(finish(each(990, 200))) + on_b1(each(back(360), [(0, 0), (14, 7), (11, 0)]))
  expect outcome(lines + on_b1(finish(360))).0 == :crossed
  expect_good(lines + on_b1(finish(540)), 540)
}

test "a loosening that doesn't end behind its start adds its drag" {
  lines = on_b1([(0, 0), (2, 7), (14, 7), (each(11, 0), 0)])
  expect outcome(lines) is (:loosened, :loose(_))
  expect outcome(lines + on_b1(finish(690))).0 == :crossed
}

test "a loosening that doesn't end behind its start adds as much as it ends ahead" {
  lines = on_b1(stop(600)) + on_b1([(0, 0), (14, 1), (11, 0)])
  expect screen(lines).contains("rundown 614°")
  expect_good(lines + on_b1(finish(390)), 1001)
}

test "rocking a bolt to and fro doesn't make up for a short rundown" {
  expect outcome(on_b1([(0, 0), (15, 1), (0, 0)]).repeat(30) + on_b1(finish(200))).0 == :crossed
}

test "a loosening that doesn't end behind its start is a stripped thread beyond max_rundown" {
  rocking = on_b1([(0, 0), (14, 1), (11, 0)])
  expect outcome(on_b1(stop(1426)) + rocking) is (:loosened, :loose(_))
  expect outcome(on_b1(stop(1427)) + rocking) == (:stripped, :failed(:stripped))
  expect outcome(on_b1(stop(1440)) + on_b1([(0, 0), (14, 1), (-1, 0)])).0 == :loosened
}

test "drag on the way forward again counts, though the run ends behind its start" {
  lines = on_b1(stop(600)) + on_b1(back(300) + [(-298, 7), (-3, 7)])
  expect outcome(lines + on_b1(finish(690))).0 == :crossed
}

test "a gap could hide drag, so a loosening that has one adds nothing to a pass" {
  gap = sparse_run_on("B1", "0 0, 14 1, 11 0")
  expect outcome(on_b1(stop(300)) + gap) == (:bad_data, :failed(:bad_data))
  expect outcome(on_b1(finish(990)) + gap) is (:loosened, :loose(_))
}
