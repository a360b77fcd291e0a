// Damage to the feed never makes a car complete (rules 5 and 6 in NOTES.md).
import ./fixtures { complete_car, good_runs, loosen, loosening, run_on, tighten, two_bolts }
import ./plan { Plan }
import ./screens { screen_after }
import ./station { Station }

// Joins two parts of a feed, with zeros over the last lines of one and the first lines of the
// other.
fn damaged_between(before: Str, after: Str) -> Text {
  before[..before.size - 8] + "\x00".repeat(48) + after[40..]
}

fn redo_b1() -> Text { run_on("B1", loosening) + good_runs("B1") }

test "a car isn't complete if damage in a run hid the loosening of another bolt" {
  lines =
    damaged_between("car V1\n" + good_runs("A1 A2 A3 A4 B2 B3 B4 B1"), run_on("B2", loosening))
  expect screen_after(lines + redo_b1()).contains("HOLD: CHECK BY HAND   Car V1")
}

test "a car isn't completed by the next one's work, if damage in a run hid the scan" {
  lines = damaged_between("car V1\n" + good_runs("B1"), "car V2\n" + good_runs("B1"))
  expect screen_after(lines + redo_b1() + good_runs("A1 A2 A3 A4 B2 B3 B4"))
    .contains("HOLD: CHECK BY HAND   Car V1")
}

// Returns each thing that can come next at a station with the two bolts. The scan is of a new car.
// What damage can do to one that comes back is a limit that README.md gives.
fn any_step(new_car: Str) -> Text {
  each("car {new_car}\n", "# a note\n", tighten("L"), tighten("R"), loosen("L"), loosen("R"))
}

// Returns the car that's complete after each line, if there is one, by where that line ends.
fn complete_cars(plan: Plan, lines: Str) -> Map<Int, Text> {
  var station = Station.new(plan), complete = Map<Int, Text>(), at = 0
  for line in lines.lines() {
    station.read_line(line)
    at += line.size + 1
    if station.is_complete() and station.car is some(car) { complete[at] = car.id }
  }

  complete
}

test "wherever zeros cover the feed, a car is complete only when it would be without them" {
  plan = two_bolts()
  redone = each("L", "R")
  lines = "car V1\n"
    + tighten("L")
    + tighten("R")
    + any_step("V2")
    + any_step("V3")
    + loosen(redone)
    + tighten(redone)
  truth = complete_cars(plan, lines)

  // The zeros run from the last character of any line to the last character of any other.
  ends = List.filled_by(lines.size, at => at).filter(at => lines[at] == '\n')
  for i, first in ends {
    for last in ends[i..] {
      damaged = lines[..first - 1] + "\x00".repeat(last - first + 1) + lines[last..]
      for at, id in complete_cars(plan, damaged) { expect truth.get(at) == id }
    }
  }
}

test "zeros that begin in a comment aren't skipped with it" {
  torn = "# shift ch" + "\x00".repeat(4096) + "# restarted\n"
  expect screen_after(complete_car("V1") + torn).contains("HOLD")
}
