// Runs that barely turn a bolt. These tests go from the feed to the screen.
import ./fixtures { finish, on_b1, stop }
import ./screens { outcome, screen }

fn barely_dragging() -> Text { on_b1([(0, 0), (2, 7), (15, 7)]) }

test "a Barely turned run leaves a bolt untouched, but its drag counts" {
  runs = barely_dragging().repeat(each(1, 20))
  expect outcome(runs).0 == :barely_turned
  expect screen(runs).contains("·B1") and screen(runs).contains("IN PROGRESS")
  expect outcome(runs + each("", "car V2\ncar V1\n") + on_b1(finish(690))).0 == :crossed
}

test "a Barely turned run counts toward the least and the greatest rundown" {
  lines = on_b1(stop(300)) + on_b1(stop(15))
  expect screen(lines).contains("rundown 315°")
  expect outcome(lines + on_b1(finish(225))).0 == :good
  expect screen(lines + on_b1(finish(225))).contains("rundown 540°")
  expect outcome(on_b1(stop(900)) + on_b1(stop(15)) + on_b1(finish(526))).0 == :seated_late
}

test "a Barely turned run beyond max_rundown is a stripped thread" {
  expect outcome(on_b1(stop(1425)) + on_b1(stop(15))) is (:barely_turned, :loose(_))
  expect outcome(on_b1(stop(1426)) + on_b1(stop(15))) == (:stripped, :failed(:stripped))
}

test "Barely turned runs change nothing on a bolt that has failed, and soon cost one its pass" {
  runs = barely_dragging().repeat(100)
  expect outcome(on_b1(finish(200)) + runs) == (:barely_turned, :failed(:crossed))
  expect outcome(on_b1(finish(990)) + runs) == (:barely_turned, :failed(:tightened_twice))
}
