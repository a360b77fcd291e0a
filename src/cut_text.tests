// Text that doesn't fit mustn't mislead, on any page.
import ./fixtures { finish, good_runs, on_b1, stop }
import ./plan { Plan }
import ./screens { app_after, render, screen_after }

const example_plan: [u8] = embed "../examples/plan.json"
const long_joint = "M10x1.25 steering rack clamp to subframe"

// Returns the example plan's file, with a diagram this wide and this name for the B bolts' joint.
fn plan_source(width: Int, joint: Str) -> Text {
  example_plan.utf8_lossy()
    .replace("[B4]", " ".repeat(width - 26) + "[B4]")
    .replace("M10 rack clamp", joint)
}

fn screen_with(width: Int, joint: Str, lines: Str) -> Text {
  var app = app_after("car V1\n{lines}", Plan.from_json(plan_source(width, joint)))
  render(edit app).text()
}

fn soft_rise() -> Text { on_b1(stop(960) + [(990, 8), (1120, 48)]) }

test "a record's limits are cut between words" {
  expect screen_after("car V1\n" + good_runs("A1"), "4\r")
    .contains("│Needs 90-104 Nm after a rise of … ")
}

test "beside a wide diagram, a peak is left out and not cut short" {
  expect screen_with(52, "M10 rack clamp", soft_rise()).contains("│Rise too soft, peak … ")
}

test "the last car's curve says so, beside a wide diagram or under a long name" {
  (width, joint) = each((52, "M10 rack clamp"), (26, long_joint))
  expect screen_with(width, joint, each(soft_rise(), on_b1(finish(990))) + "car V2\n")
    .contains("before this car")
}
