// Runs that barely turn a bolt. These tests go from the feed to the screen.
import ./fixtures { finish, on_b1, stop }
import ./screens { outcome, screen }

fn dragging_nudge() -> Text { on_b1([(0, 0), (2, 7), (15, 7)]) }

test "a nudge leaves a bolt untouched, but its drag counts" {
  nudges = dragging_nudge().repeat(each(1, 20))
  expect outcome(nudges).0 == :idle
  expect screen(nudges).contains("·B1") and screen(nudges).contains("IN PROGRESS")
  expect outcome(nudges + each("", "car V2\ncar V1\n") + on_b1(finish(690))).0 == :crossed
}

test "a nudge counts toward the least and the greatest rundown" {
  lines = on_b1(stop(300)) + on_b1(stop(15))
  expect screen(lines).contains("rundown 315°")
  expect outcome(lines + on_b1(finish(225))).0 == :good
  expect screen(lines + on_b1(finish(225))).contains("rundown 540°")
  expect outcome(on_b1(stop(900)) + on_b1(stop(15)) + on_b1(finish(526))).0 == :late_seat
}

test "a nudge beyond max_rundown is a stripped thread" {
  expect outcome(on_b1(stop(1425)) + on_b1(stop(15))) is (:idle, :loose(_))
  expect outcome(on_b1(stop(1426)) + on_b1(stop(15))) == (:stripped, :failed(:stripped))
}

test "nudges change nothing on a bolt that has failed, and soon cost one its pass" {
  nudges = dragging_nudge().repeat(100)
  expect outcome(on_b1(finish(200)) + nudges) == (:idle, :failed(:crossed))
  expect outcome(on_b1(finish(990)) + nudges) == (:idle, :failed(:overturned))
}
