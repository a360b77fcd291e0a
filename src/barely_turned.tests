// Runs that barely turn a bolt. These tests go from the feed to the screen.
import ./fixtures { barely_dragging, finish, on_b1, sparse_run_on, stop }
import ./screens { outcome, screen }

test "a Barely turned run leaves a bolt untouched, but its drag counts" {
  runs = on_b1(barely_dragging).repeat(each(1, 20))
  expect outcome(runs).0 == :barely_turned
  expect screen(runs).contains("·B1") and screen(runs).contains("IN PROGRESS")
  expect outcome(runs + each("", "car V2\ncar V1\n") + on_b1(finish(690))).0 == :crossed
}

test "a Barely turned run counts toward the least and the greatest rundown" {
  lines = on_b1(stop(300)) + on_b1(stop(15))
  expect screen(lines).contains("rundown 315°")
  expect outcome(lines + on_b1(finish(225))).0 == :good
  expect screen(lines + on_b1(finish(225))).contains("rundown 540°")
  expect outcome(on_b1(stop(900)) + on_b1(stop(15)) + on_b1(finish(526))).0 == :seated_late
}

test "a Barely turned run beyond max_rundown is a stripped thread" {
  expect outcome(on_b1(stop(1425)) + on_b1(stop(15))) is (:barely_turned, :loose(_))
  expect outcome(on_b1(stop(1426)) + on_b1(stop(15))) == (:stripped, :failed(:stripped))
}

test "a Barely turned run that gets nowhere neither adds to a rundown nor ends it" {
  barely = each(on_b1([(0, 0)]), sparse_run_on("B1", "0 0, -0.01 0"))
  expect outcome(on_b1(stop(1440)) + barely).0 == :barely_turned
  expect screen(on_b1(stop(1440)) + barely).contains("rundown 1440°")
  expect outcome(on_b1(stop(900)) + barely + on_b1(finish(540))) == (:good, :passed(0))
}

test "a Barely turned run that ends behind its start leaves a fault on the rework list" {
  lines = on_b1(finish(200)) + sparse_run_on("B1", "0 0, 0.02 0.1, -0.01 0")
  expect outcome(lines) == (:barely_turned, :failed(:crossed))
  expect screen(lines).contains("B1 Crossed thread")
}
