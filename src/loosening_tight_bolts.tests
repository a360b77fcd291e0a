// Loosening a bolt that has passed or failed, which may free it. These tests go from the feed to
// the report and the screen.
import ./fixtures { back, binds_early, finish, on_b1, run_on, sparse_run_on, stop }
import ./screens { answer, app_after, expect_good, good_answer, outcome, read_lines, screen }

test "a crossed bolt that's eased back and driven home doesn't pass" {
  eased = on_b1(binds_early) + on_b1(back(3))
  expect answer(eased + on_b1(finish(793)))
    == "✗B1 Already tight, peak 48.00 Nm, rundown 793.00, rise 60.00"
  expect answer(eased) == "✗B1 Loosened" and screen(eased).contains("B1 Crossed thread")
}

test "a stripped bolt has to be backed out too, but never by more than max_rundown" {
  (stripped, home) = (on_b1(stop(1450)), on_b1(finish(990)))
  expect answer(stripped + on_b1(back(each(3, 1439))) + home)
    == "✗B1 Already tight, peak 48.00 Nm, rundown 990.00, rise 60.00"
  expect answer(stripped + on_b1(back(1440)) + home) == good_answer
}

test "loosenings add up to the last hundredth, even if the car leaves" {
  eased = on_b1(binds_early) + on_b1(back(150)) + each("", "car V2\ncar V1\n")
  expect answer(eased + on_b1(back(50)).replace("-50.00", "-49.99")) == "✗B1 Loosened"
  expect answer(eased + on_b1(back(50))) == "○B1 Loosened"
  expect answer(eased + on_b1(back(50)) + on_b1(finish(990))) == good_answer
}

test "earlier pulls and second hits have to be backed out as well" {
  (lines, depth) = each(
    (on_b1(stop(300)) + on_b1(binds_early), 500),
    (on_b1(finish(990)) + on_b1([(0, 0), (1, 60), (4, 60)]), 1054),
  )
  expect answer(lines + on_b1(back(depth - 1))) == "✗B1 Loosened"
  expect answer(lines + on_b1(back(depth))) == "○B1 Loosened"
}

test "any loosening frees a passed bolt, which then counts as all the way out" {
  freed = on_b1(finish(990)) + on_b1(back(3))
  expect answer(freed) == "○B1 Loosened"
  expect answer(freed + on_b1(binds_early) + on_b1(back(199))) == "✗B1 Loosened"
  expect answer(freed + on_b1(binds_early) + on_b1(back(200))) == "○B1 Loosened"
}

test "loosening a passed bolt, or backing a failed one out, starts its rundown afresh" {
  lines = each(
    on_b1(finish(990)) + on_b1(each(back(360), [(0, 0), (14, 7), (11, 0)])),
    on_b1(finish(200)) + each("", on_b1([(0, 0), (14, 7), (11, 0)])) + on_b1(back(360)),
  )
  expect outcome(lines + on_b1(finish(360))).0 == :crossed
  expect_good(lines + on_b1(finish(540)), 540)
}

test "a loosening that has a gap still frees a passed bolt" {
  gap = sparse_run_on("B1", "0 0, 14 1, 11 0")
  expect outcome(on_b1(finish(990)) + gap) is (:loosened, :loose(_))
}

test "the screen says how many degrees are left, under the verdict and in the rework list" {
  (loosening, left) = each(
    (on_b1(back(3)), "197°"),
    (on_b1(back(100)), "100°"),
    (on_b1(back(200)).replace("-200.00", "-199.99"), "0.01°"),
  )
  expect screen(on_b1(binds_early) + loosening)
    .contains("│{left} left to loosen. It's still failed.")
  later = each("", run_on("B2", finish(990)), "car V2\ncar V1\n")
  expect screen(on_b1(binds_early) + loosening + later).contains("Left to loosen: B1 {left}")
  expect not screen(on_b1(binds_early) + loosening + on_b1(back(200))).contains("to loosen")
}

test "a run that changes direction replaces a bolt's fault, and moves it by where it ends" {
  lines = on_b1(binds_early) + on_b1([(0, 0), (100, 1), (50, 1)])
  expect answer(lines) == "✗B1 Changed direction, peak 1.00 Nm"
  expect screen(lines).contains("B1 Changed direction")
  expect screen(lines).contains("Left to loosen: B1 250°")
}

test "a loosening that has a gap still backs a failed bolt out, by where it ends" {
  lines = on_b1(binds_early) + on_b1([(0, 0), (-300, -1)])
  expect answer(lines.replace("-300.00 -1.00\n", "-300 -1\n-200 1\n")) == "○B1 Loosened"

  short = lines.replace("-300.00 -1.00\n", "-300 -1\n-199 1\n")
  expect answer(short) == "✗B1 Loosened" and screen(short).contains("│1° left to loosen")
}

test "a bolt that failed without going in is freed by any loosening" {
  expect answer(on_b1([])) == "✗B1 Bad data" and not screen(on_b1([])).contains("Left to loosen")
  expect answer(on_b1([]) + on_b1(back(3))) == "○B1 Loosened"
}

test "Not seated fails a passed bolt, leaves a failed one its fault, and turns either further in" {
  (first, fault, left) =
    each((finish(990), "Not seated", 1066), (binds_early, "Crossed thread", 216))
  lines = on_b1(first) + on_b1(stop(16))
  expect answer(lines) == "✗B1 Not seated, peak 1.00 Nm"
  expect screen(lines).contains("B1 {fault}")
    and screen(lines).contains("Left to loosen: B1 {left}°")
}

type Reach = Int where -1500 <= it <= 1500
type Seat = Int where 41 <= it <= 1500
type Slack = Int where -3 <= it <= 3

type Step =
  | turn(Reach)
  | tighten(Seat)
  | rock(Reach, Reach)
  // The wrench goes back to about where the thread begins.
  | back_out(Slack)
  | jump(Reach)
  | garble(Reach)
  | cut_off(Reach)
  | elsewhere

type Steps = List<Step> where it.size <= 10

// Returns a step's lines, and how far it moves a bolt that's this far in.
fn lines_of(step: Step, depth: Int) -> (Text, Int) {
  match step {
    :turn(to) => (on_b1([(700, 1), (700 + to, 1)]), to)
    :tighten(seat) => (on_b1(finish(seat)), seat + 60)
    :rock(first, then) => (on_b1([(0, 1), (first, 1), (then, 1)]), then)
    :back_out(slack) => lines_of(:turn(slack - depth), depth)
    :jump(to) => (sparse_run_on("B1", "0 1, {to} 1"), to)
    :garble(to) => (on_b1([(0, 1), (to, 1)]).replace("end", "?\nend"), to)
    :cut_off(to) => (on_b1([(0, 1), (to, 1)]).replace("end", "car V2\ncar V1"), to)
    :elsewhere => (run_on("B2", back(900)) + "car V2\n{on_b1(back(900))}car V1\n", 0)
  }
}

test "however a bolt failed, just a loosening that takes it all the way out frees it" (
  steps: Steps,
) {
  var station = app_after("car V1").station, depth = 0
  for step in steps {
    before = station.bolt_at(4).state
    (lines, moved) = lines_of(step, depth)
    read_lines(edit station, lines)

    is_loosened = step is not :elsewhere and station.newest?.shape == :loosened
    depth = if is_loosened and before is :passed(_) { 0 } else { (depth + moved).clamp(0, 1440) }
    if before is :failed(_) {
      after = station.bolt_at(4).state
      expect if is_loosened and depth == 0 { after is :loose(_) } else { after is :failed(_) }
    }
  }
}
