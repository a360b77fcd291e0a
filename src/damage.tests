// Damage to the feed never makes a car complete (rules 5 and 6 in NOTES.md).
import ./fixtures { good_runs, loosening, run_on }
import ./screens { screen_after }

// Joins two parts of a feed, with zeros over the last lines of one and the first lines of the
// other.
fn damaged_between(before: Str, after: Str) -> Text {
  before[..before.size - 8] + "\x00".repeat(48) + after[40..]
}

fn redo_b1() -> Text { run_on("B1", loosening) + good_runs("B1") }

test "a car isn't complete if damage in a run hid the loosening of another bolt" {
  lines =
    damaged_between("car V1\n" + good_runs("A1 A2 A3 A4 B2 B3 B4 B1"), run_on("B2", loosening))
  expect screen_after(lines + redo_b1()).contains("HOLD: CHECK BY HAND   Car V1")
}

test "a car isn't completed by the next one's work, if damage in a run hid the scan" {
  lines = damaged_between("car V1\n" + good_runs("B1"), "car V2\n" + good_runs("B1"))
  expect screen_after(lines + redo_b1() + good_runs("A1 A2 A3 A4 B2 B3 B4"))
    .contains("HOLD: CHECK BY HAND   Car V1")
}
