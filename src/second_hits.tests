// Running the wrench forward on a bolt that's already tight. These tests go from the feed to the
// screen.
import ./fixtures {
  back, barely_dragging, finish, good_runs, on_b1, run_on, second_hit, sparse_run_on, stop,
  the_rest,
}
import ./limits { AngleLimit }
import ./screens { answer, app_after, outcome, screen }
import ./shape { Shape }

fn hit(angle: Int) -> Text { on_b1([(0, 0), (1, 46), (angle, 46)]) }

fn passed() -> Text { on_b1(finish(990)) }

fn expect_pass_kept(lines: Str) {
  expect outcome(lines).0 == :already_tight and screen(lines).contains("✓B1")
}

test "second hits add up until the bolt is loosened, even if the car leaves" {
  for count in 1..=3 { expect_pass_kept(passed() + hit(5).repeat(count)) }

  lines = passed() + hit(5).repeat(3) + each("", "car V2\ncar V1\n") + on_b1([(0, 0), (1, 46)])
  expect outcome(lines) == (:tightened_twice, :failed(:tightened_twice))
  expect_pass_kept(lines + on_b1(back(1100)) + passed() + hit(15))
}

test "Barely turned runs and second hits have one total" {
  lines = passed() + hit(2) + on_b1(stop(11)) + hit(2)
  expect_pass_kept(lines)
  expect outcome(lines + each(hit(1), on_b1([(0, 0), (1, 1)]))).0 == :tightened_twice
}

test "runs that barely turn a passed bolt add up, whatever their torque" {
  turned = passed() + on_b1(stop(15))
  expect answer(turned) == "✓B1 Barely turned, peak 1.00 Nm"
  expect answer(turned + on_b1([(0, 0), (1, 1)])) == "✗B1 Tightened twice, peak 1.00 Nm"
  expect screen(the_rest() + passed() + on_b1(stop(15)).repeat(100)).contains("REWORK")
}

test "a whole good curve fails a passed bolt, so a missed scan doesn't leave the banner green" {
  expect answer(passed() + passed())
    == "✗B1 Tightened twice, peak 48.00 Nm, rundown 990.00, rise 60.00"
  expect screen(the_rest() + passed() + good_runs("A1")).contains("REWORK")
}

test "a second hit that rises beyond the play has to reach the target" {
  weak: List<(Int, Int)> = each([(0, 0), (1, 9), (14, 9)], [(0, 0), (1, 44), (4, 44)])
  expect outcome(passed() + on_b1(weak)) == (:under_torque, :failed(:under_torque))
  expect_pass_kept(passed() + on_b1([(0, 0), (1, 44), (3, 44)]))
  expect_pass_kept(passed() + on_b1([(0, 0), (1, 45), (4, 45)]))
}

test "a second hit's coasting isn't rise, but it adds to the total" {
  lines = passed() + on_b1([(0, 0), (1, 40), (3, 44), (5, 0)])
  expect_pass_kept(lines + hit(10))
  expect outcome(lines + hit(11)).0 == :tightened_twice
}

test "a weak second hit doesn't hide why a bolt failed" {
  lines = on_b1(finish(200)) + on_b1([(0, 0), (1, 9), (14, 9)]).repeat(each(1, 2))
  expect outcome(lines).0 == :already_tight and screen(lines).contains("B1 Crossed thread")
}

test "a pull that seats at once is a second hit, even after a free rundown" {
  lines = on_b1(stop(600)) + on_b1(second_hit)
  expect outcome(lines) == (:already_tight, :failed(:already_tight))
  expect screen(lines).contains("0 of 8 passed")
}

test "a last pull doesn't pass if it's ever tight within rehit_angle of its own start" {
  earlier = on_b1(stop(600))
  expect outcome(earlier + on_b1([(0, 0), (15, 8), (75, 48)])).0 == :tightened_twice
  expect outcome(earlier + on_b1([(0, 0), (16, 8), (76, 48)])).0 == :good
  expect outcome(earlier + on_b1([(0, 0), (16, 8), (15, 8), (76, 48)])).0 == :tightened_twice
  expect outcome(earlier + on_b1([(0, 0), (17, 8), (16, 8), (77, 48)])).0 == :good
}

test "a second hit that springs back behind its start keeps the pass" {
  lines = on_b1(finish(990)) + sparse_run_on("B1", "0 0, 1.5 47, -0.1 0")
  expect outcome(lines) == (:already_tight, :passed(1.5))
  expect not screen(lines).contains("backward")
}

test "Barely turned runs change nothing on a bolt that has failed, and soon cost one its pass" {
  runs = on_b1(barely_dragging).repeat(100)
  expect outcome(on_b1(finish(200)) + runs) == (:barely_turned, :failed(:crossed))
  expect outcome(on_b1(finish(990)) + runs) == (:barely_turned, :failed(:tightened_twice))
}

test "a second hit is caught even if the wrench says that it's on the next bolt" {
  station = app_after("car V1\n" + good_runs("B1") + run_on("B2", second_hit)).station
  expect station.car?.accepted() == 1 and station.newest?.shape == :already_tight
}

type Turn = Int where 1 <= it <= 9
type Force = Int where 43 <= it <= 47
type Step = hit(Turn, Force) | barely_turn(Turn) | good_curve | other_bolt | other_car | redo
type Steps = List<Step> where it.size <= 10

fn lines_of(step: Step) -> Text {
  match step {
    :hit(turn, force) => on_b1([(500, 0), (501, force), (500 + turn, force)])
    :barely_turn(turn) => on_b1([(0, 0), (turn, 1)])
    :good_curve => passed()
    :other_bolt => (passed() + hit(15)).replace("B1", "B2")
    :other_car => "car V2\n{passed()}{hit(15)}car V1\n"
    :redo => on_b1(back(1440)) + passed()
  }
}

test "a bolt keeps its pass just while its second hits are firm, and within rehit_angle in all" (
  steps: Steps,
) {
  var lines = passed(), total = 0, fault: Shape? = none
  for step in steps {
    if step is :redo { (total, fault) = (0, none) }
    if fault is none {
      if step is :hit(turn, _) | :barely_turn(turn) { total += turn }
      if step is :good_curve { total += 1050 }
      if step is :hit(turn, force) and force < 45 and turn - 1 > 2 { fault = :under_torque }
      if total > 15 { fault = :tightened_twice }
    }

    lines += lines_of(step)
    bolt = outcome(lines).1
    expect bolt == if fault is some(name) { :failed(name) } else { :passed(AngleLimit(total)) }
  }
}
