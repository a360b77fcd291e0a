// The engineer's plan: which bolts a car has, their limits, and where they are in the diagram.
import json { Json }
import extra/tui
import ./limits { Limits }

data PlanFile { station: Text, diagram: List<Text>, joints: List<Joint> }
data Joint { name: Text, bolts: List<Text>, limits: Limits }

PlanFile is Json

// A bolt is drawn in the diagram as its name in square brackets.
pub data Place { column: Size, row: Size }

pub data PlannedBolt { name: Text, joint: Text, limits: Limits, place: Place }

pub type Plan {
  pub readonly station: Text,
  pub readonly diagram: List<Text>,
  pub readonly bolts: List<PlannedBolt>,
}
  // Otherwise a car would be complete with no work done.
  claim @bolts.size > 0
  // Otherwise the feed couldn't say which bolt it meant.
  claim every j in 0..@bolts.size {
    every i in 0..j { @bolts[i].name != @bolts[j].name }
  }

pub data BadPlan { reason: Text }

// A bolt that's drawn but not listed is refused, or cars would be complete without it.
pub fn Plan.from_json(source: [u8]) -> Plan fails BadPlan {
  file = json.decode_strict<PlanFile>(source) catch e { fail BadPlan { reason: "{e}" } }
  var places = find_places(file.diagram), bolts = List<PlannedBolt>()
  for joint in file.joints {
    for name in joint.bolts {
      if name.words().list() != [name[..]] {
        fail BadPlan { reason: "a bolt's name must be one word, and \"{name}\" isn't" }
      }

      if bolts.any(bolt => bolt.name == name) {
        fail BadPlan { reason: "bolt {name} is listed twice" }
      }

      place = places.swap_remove(name) else fail BadPlan { reason: "the diagram has no [{name}]" }
      bolts.push(PlannedBolt { name, joint: joint.name, limits: joint.limits, place })
    }
  }

  if places.keys().first() is some(name) {
    fail BadPlan { reason: "the diagram has [{name}], but no joint lists it" }
  }

  if bolts.is_empty() { fail BadPlan { reason: "it has no bolts" } }
  Plan { station: file.station, diagram: file.diagram, bolts }
}

fn find_places(diagram: [Text]) -> Map<Text, Place> {
  var places = Map<Text, Place>()
  for row, line in diagram {
    for at, byte in line.bytes {
      if byte != '[' { continue }
      (name, some(_)) = line[at + 1..].cut(']')
        else fail BadPlan { reason: "row {row + 1} of the diagram has a [ with no ]" }
      if places.has(name) { fail BadPlan { reason: "the diagram has [{name}] twice" } }
      places[name] = Place { column: tui.display_width(line[..at]), row }
    }
  }

  places
}

pub fn Plan.find_bolt(self, name: Str) -> Size? {
  claim if result is some(bolt) { bolt < @bolts.size and @bolts[bolt].name == name }
  claim (result is none) == every bolt in @bolts { bolt.name != name }

  @bolts.find_where(bolt => bolt.name == name)
}

pub const example_source: [u8] = embed "../examples/plan.json"

pub fn Plan.example() -> Plan {
  Plan.from_json(example_source) catch e { panic("the example plan is wrong: {e.reason}") }
}
