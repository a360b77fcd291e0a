// The motor's kick. These tests go from the feed to the report and the screen.
import ./fixtures { back, finish, on_b1, run_on, seating, sparse_run_on, stop, with_start_angle }
import ./plan { Plan }
import ./screens { answer, app_after, good_answer, screen }

fn kick(torque: Int) -> List<(Int, Int)> { [(0, 0), (2, torque), (4, 1)] }

fn kick_plan(start_angle: Int) -> Plan { Plan.from_json(with_start_angle("{start_angle}")) }

const crossed_answer = "✗B1 Crossed thread, peak 48.00 Nm, rundown 990.00, rise 60.00"

test "a kick doesn't seat the bolt, drag or set the peak, wherever the angles start" {
  offset = each(0, 12345, -12345)
  corners = (kick(each(6, 9, 44)) + seating(990)).map(((angle, torque)) => (angle + offset, torque))
  expect answer(on_b1(corners), kick_plan(each(5, 15))) == good_answer
}

test "with no start_angle, a kick counts" {
  (torque, expected) = each(
    (9, "✗B1 Stripped thread, peak 48.00 Nm"),
    (6, "{crossed_answer}, breaks max_drag at 2.00"),
  )
  lines = on_b1(kick(torque) + seating(990))
  expect answer(lines, kick_plan(0)) == expected
  expect answer(lines) == expected
}

test "one joint's start_angle does nothing for another" {
  expect answer(run_on("A1", kick(20) + [(1220, 1), (1260, 15), (1345, 97)]), kick_plan(5))
    == "✗A1 Stripped thread, peak 97.00 Nm"
}

// Returns a run with these samples, and then a free rundown from 6 degrees on.
fn starting_with(samples: Str) -> Text {
  on_b1([(6, 1)] + seating(990)).replace("run B1\n", "run B1\n{samples.replace(", ", "\n")}\n")
}

test "the sample at start_angle counts" {
  start = "0 0, 1 3, 2 6, 3 6, 4 6, 4.99 6"
  expect answer(starting_with("{start}, 5 4"), kick_plan(5)) == good_answer
  expect answer(starting_with("{start}, 5 4.01"), kick_plan(5))
    == "{crossed_answer}, breaks max_drag at 5.00"
}

test "torque counts if the wrench springs back inside start_angle" {
  expect answer(starting_with("0 0, 2 9, 5 1, 4 6"), kick_plan(5))
    == "{crossed_answer}, breaks max_drag at 4.00"
}

test "the kick's angle is part of the rundown" {
  lines = on_b1(kick(9) + seating(540))
  expect answer(lines, kick_plan(5)) == "✓B1 Good, peak 48.00 Nm, rundown 540.00, rise 60.00"
  expect answer(
    lines.replace("\n540.00 ", "\n539.99 ").replace("\n600.00 ", "\n599.99 "),
    kick_plan(5),
  ) == "✗B1 Crossed thread, peak 48.00 Nm, rundown 539.99, rise 60.00, breaks min_rundown"
}

test "each pull has a kick of its own" {
  first = on_b1(kick(9) + [(600, 1)])
  expect answer(first, kick_plan(5)) == "○B1 Not seated, peak 1.00 Nm"
  expect answer(first + on_b1(each(finish(390), kick(9) + seating(390))), kick_plan(5))
    == good_answer
}

test "a run that's all kick has barely turned, and has no peak" {
  tap = on_b1(kick(9))
  expect answer(tap, kick_plan(5)) == "·B1 Barely turned"
  expect answer(tap + on_b1(stop(600)) + tap + tap + on_b1(kick(9) + seating(378)), kick_plan(5))
    == good_answer
}

test "drag after the kick counts, until the bolt is loosened" {
  lines = on_b1(kick(9) + [(100, 1), (110, 7), (120, 1)] + seating(990))
  expect answer(lines, kick_plan(5)) == "{crossed_answer}, breaks max_drag at 106.00"

  loosening = on_b1([(0, 0), (-2, -40), (-60, -1), (-1050, -1)])
  expect answer(lines + loosening + on_b1(kick(9) + seating(990)), kick_plan(5)) == good_answer
}

test "a run that goes backward has no kick" {
  before = each("", on_b1(stop(600)), on_b1(finish(990)))
  corners: List<(Int, Int)> = each(
    back(90),
    [(0, 0), (0, -8), (0, 0)],
    [(0, 0), (-1, 8), (-1, 0)],
    kick(7) + [(14, 1), (11, 0)],
    kick(60) + seating(990) + [(1040, 0)],
  )
  lines = before + on_b1(corners) + each("", on_b1(finish(690)))
  expect answer(lines, kick_plan(5)) == answer(lines, kick_plan(0))
}

test "a gap in the kick is bad data" {
  expect answer(sparse_run_on("B1", "0 0, 1 9, 12 1"), kick_plan(15)) == "✗B1 Bad data"
}

test "the Station page and the record mark the seat where the bolt really seated" {
  shown = screen(on_b1(kick(9) + seating(990)), each("", "4\r"), kick_plan(5))
  expect shown.contains("Good, peak 48.00 Nm") and shown.contains("rundown 990°")
  expect shown.contains("rise 60°")
}

test "a run that's under way leaves the kick out of its peak" {
  expect screen(on_b1(kick(9) + [(600, 1)]).replace("end\n", ""), plan: kick_plan(5))
    .contains("Running, peak 1.00 Nm")
}

test "the trends measure a rise from where the bolt really seated" {
  lines = on_b1(kick(9) + seating(990)) + run_on("B2", kick(9) + [(960, 1), (990, 8), (1031, 48)])
  trends = app_after("car V1\n" + lines, kick_plan(5)).station.history.trends()
  expect trends.map(trend => (trend.pattern, trend.ages)) == [(:nearly_stiff, [0])]
}

test "Barely turned runs that never settle can't hide drag, beyond the start of the whole rundown" {
  unsettled = on_b1(each([(0, 0), (1, 7), (4, 7)], [(0, 0), (1, 7), (4, 7), (3, 0)]))
  expect answer(unsettled, kick_plan(5)) == "·B1 Barely turned"
  expect answer(unsettled + on_b1(kick(9) + seating(986)), kick_plan(5)) == good_answer
  expect answer(unsettled.repeat(75) + on_b1(finish(690)), kick_plan(5))
    == "{crossed_answer}, breaks max_drag at 5.00"

  lines = on_b1(stop(296)) + unsettled
  expect answer(lines + on_b1(finish(690)), kick_plan(5))
    == "{crossed_answer}, breaks max_drag at 297.00"
  expect answer(lines + on_b1(back(100)) + on_b1(finish(790)), kick_plan(5)) == good_answer
}

test "a kick isn't drag if it settles to max_drag, or doesn't turn the bolt" {
  (tap, seat) = each(("0 0, 2 9, 4 4", 686), ("0 0, 0 9", 690))
  expect answer(on_b1(stop(300)) + sparse_run_on("B1", tap) + on_b1(finish(seat)), kick_plan(5))
    == good_answer
}

fn passed_with_kick() -> Text { on_b1(kick(9) + seating(990)) }

test "second hits that hide in the kick still add up" {
  // Each turns 5 degrees. It's let go at the top, or coasts.
  corners: List<(Int, Int)> =
    each([(0, 0), (1, 44), (5, 44)], [(0, 0), (1, 8), (3, 8), (4, 0), (5, 0)])
  hit = on_b1(corners)
  for count in 1..=3 {
    expect answer(passed_with_kick() + hit.repeat(count), kick_plan(15)) == "✓B1 Barely turned"
  }

  expect answer(passed_with_kick() + hit.repeat(4), kick_plan(15)) == "✗B1 Tightened twice"
}

test "second hits add up though they stay under the target, and then coast" {
  hit = sparse_run_on("B1", "0 0, 1 44, 2 44, 2.5 0, 3 0, 4 0, 4.5 0")
  expect answer(passed_with_kick() + hit.repeat(3), kick_plan(5)) == "✓B1 Barely turned"
  expect answer(passed_with_kick() + hit.repeat(4), kick_plan(5)) == "✗B1 Tightened twice"
}

test "hidden second hits and plain ones have one total" {
  (hidden, plain) = (on_b1([(0, 0), (1, 40), (3, 44), (5, 0)]), on_b1([(0, 0), (1, 46), (10, 46)]))
  expect answer(passed_with_kick() + hidden + plain, kick_plan(5))
    == "✓B1 Already tight, peak 46.00 Nm"
  expect answer(passed_with_kick() + hidden + hidden + plain, kick_plan(5))
    == "✗B1 Tightened twice, peak 46.00 Nm"
  expect answer(passed_with_kick() + hidden + plain + hidden, kick_plan(5))
    == "✗B1 Tightened twice, peak 0.00 Nm"
}

test "a kick that settles adds to a passed bolt's second hits too" {
  lines =
    passed_with_kick() + on_b1([(0, 0), (1, 46), (10, 46)]) + on_b1(kick(each(9, 44)) + [(5, 1)])
  expect answer(lines, kick_plan(5)) == "✓B1 Barely turned, peak 1.00 Nm"
  expect answer(lines + on_b1([(0, 0), (1, 46)]), kick_plan(5))
    == "✗B1 Tightened twice, peak 46.00 Nm"
}

test "a bolt that's tight all through the kick doesn't pass, though it seats beyond rehit_angle" {
  (first, rise) = (on_b1(stop(974)), "16 8, 26 15, 36 22, 46 29, 56 36, 66 42, 76 48")
  expect answer(first + sparse_run_on("B1", "0 0, 2 9, 8 7.99, {rise}"), kick_plan(15))
    == good_answer
  expect answer(first + sparse_run_on("B1", "0 0, 2 9, 8 8, {rise}"), kick_plan(15))
    == "✗B1 Tightened twice, peak 48.00 Nm, rundown 990.00, rise 60.00"
}

fn hard_hit(torque: Int) -> Text { on_b1([(0, 0), (1, torque), (4, torque)]) }

test "a second hit that reaches the target before start_angle is caught" {
  expect answer(passed_with_kick() + hard_hit(200), kick_plan(5))
    == "✗B1 Tightened twice, peak 200.00 Nm"
  expect answer(passed_with_kick() + on_b1([(0, 0), (3, 46), (5, 0)]), kick_plan(5))
    == "✓B1 Already tight, peak 46.00 Nm"
}

test "such a hit on an untouched bolt fails it, and is counted in the trends" {
  expect answer(hard_hit(46), kick_plan(5)) == "✗B1 Already tight, peak 46.00 Nm"
  trends = app_after("car V1\n" + hard_hit(46), kick_plan(5)).station.history.trends()
  expect trends.map(trend => (trend.pattern, trend.ages)) == [(:fault(:already_tight), [0])]
}

test "such hits are judged, and add up, just as with no start_angle" {
  hit = on_b1(each([(0, 0), (1, 46), (5, 46)], [(0, 0), (1, 45), (2, 0), (5, 0)]))
  lines = on_b1(finish(990)) + hit.repeat(each(1..=4))
  expect answer(lines, kick_plan(15)) == answer(lines, kick_plan(0))
}

test "a kick stays under the target" {
  lines = on_b1(kick(45) + seating(990))
  expect answer(lines.replace("\n2.00 45.00", "\n2.00 44.99"), kick_plan(5)) == good_answer
  expect answer(lines, kick_plan(5)) == "✗B1 Stripped thread, peak 48.00 Nm"
}

type StartAngle = Int where 1 <= it <= 15
type Jolt = Int where 0 <= it <= 60
type Drag = Int where 0 <= it <= 5
type Length = Int where 50 <= it <= 700
data Pull { jolts: List<Jolt>, drag: Drag, length: Length, seats: Bool }
type Pulls = List<Pull> where 1 <= it.size <= 4

// Returns the lines of a pull whose first degrees have these torques, or none once they run out.
fn lines_of(pull: Pull, start_angle: Size, jolts: [Jolt]) -> Text {
  start = List.filled_by(start_angle, at => (Int(at), Int(jolts.get(at) else 0)))
  rest: List<(Int, Int)> = if pull.seats { seating(pull.length) } else { [(pull.length, 1)] }
  on_b1(start + [(Int(start_angle), Int(pull.drag))] + rest)
}

// A start that reaches the target isn't a kick, so that pull keeps its jolts.
test "pulls with any kicks get the answers that they would with no kick and no start_angle" (
  start_angle: StartAngle,
  pulls: Pulls,
) {
  var kicked = "", smooth = ""
  for pull in pulls {
    kicked += lines_of(pull, start_angle, pull.jolts)
    is_hit = pull.jolts.first_items(start_angle).any(jolt => jolt >= 45)
    smooth += lines_of(pull, start_angle, if is_hit { pull.jolts[..] } else { [] })
    expect answer(kicked, kick_plan(start_angle)) == answer(smooth, kick_plan(0))
  }
}
