import ./fixtures { with_start_angle }

// Returns why the example plan is refused after this edit.
fn refusal(from: Str, to: Str) -> Text {
  _ = Plan.from_json(example_source.replace(from, to)) catch e { return e.reason }
  "accepted"
}

test "each bolt gets its joint's limits and its place in the diagram" {
  plan = Plan.example()
  expect plan.bolts.map(bolt => bolt.name).join(" ") == "A1 A2 A3 A4 B1 B2 B3 B4"
  expect plan.find_bolt("B3") == 6 and plan.find_bolt("b3") is none
  expect plan.bolts[6].limits.target_torque == 45 and plan.bolts[0].limits.target_torque == 90
  expect plan.bolts[6].place == Place { column: 9, row: 4 }
}

test "the diagram and the joints must have the same bolts, once each" {
  expect refusal("[A1]", "    ") == "the diagram has no [A1]"
  expect refusal(`"A1", `, "") == "the diagram has [A1], but no joint lists it"
  expect refusal("[A2]", "[A1]") == "the diagram has [A1] twice"
  expect refusal(`"B1"`, `"A1"`) == "bolt A1 is listed twice"
  expect refusal("[A4]", "[A4") == "row 5 of the diagram has a [ with no ]"
}

test "a bolt's name is one word, so that the feed can say it" {
  expect refusal("A1", each("A 1", "", " A")).contains("must be one word")
}

test "a plan needs a bolt" {
  expect Plan.from_json(`{"station":"S","diagram":[],"joints":[]}`) fails BadPlan {
    reason: "it has no bolts",
  }
}

test "a limit that's missing, misspelled or at odds with another is refused" {
  expect refusal(`"play": 2, `, "").contains("play")
  expect refusal("max_fall", "max_fal").contains("max_fal")
  expect refusal(`"max_fall": 4`, `"max_fall": -4`).contains("max_fall")
  expect refusal(`"max_torque": 52`, `"max_torque": 44`).contains("target_torque <= max_torque")
  expect refusal(`"rehit_angle": 15`, `"rehit_angle": 539`).contains("play < min_rundown")
}

test "a limit that's given twice is refused" {
  expect refusal(`"play": 2`, `"play": 2, "play": 3`).contains("play")
}

test "each rule between the limits refuses the first value that breaks it" {
  (name, usual, allowed, refused) = each(
    ("seat_torque", "8", "44.99", "45"),
    ("max_torque", "52", "45", "44.99"),
    ("rehit_angle", "15", "537.99", "538"),
    ("max_rundown", "1440", "540", "539.99"),
    ("play", "2", "39.99", "40"),
    ("max_rise", "80", "40", "39.99"),
    ("max_drag", "4", "7.99", "8"),
    ("seating_angle", "30", "539.99", "540"),
    ("max_step", "10", "40", "40.01"),
    ("max_step", "10", "0.01", "0"),
  )
  expect refusal("\"{name}\": {usual}", "\"{name}\": {allowed}") == "accepted"
  expect refusal("\"{name}\": {usual}", "\"{name}\": {refused}").contains(name)
}

test "start_angle is 0 if it's left out, and may be as much as rehit_angle" {
  plan = Plan.from_json(with_start_angle("15"))
  expect plan.bolts[4].limits.start_angle == 15 and plan.bolts[0].limits.start_angle == 0
  expect Plan.from_json(with_start_angle("0")).bolts == Plan.example().bolts
}

test "a bolt's place counts the columns that the diagram takes on the screen" {
  plan = Plan.from_json(example_source.replace("│ [A1]", each("車[A1]", "e\u{301} [A1]")))
  expect plan.bolts[0].place.column == 2
}
