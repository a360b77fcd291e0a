// Backing a failed bolt out. These tests go from the feed to the report and the screen.
import ./fixtures { back, finish, on_b1, stop }
import ./screens { answer, screen }

const good = "✓B1 Good, peak 48.00 Nm, rundown 990.00, rise 60.00"

// It binds early, and is let go 200 degrees in.
fn crossed() -> Text { on_b1([(0, 0), (100, 1), (110, 9), (200, 9)]) }

test "a crossed bolt that's eased back and driven home doesn't pass" {
  eased = crossed() + on_b1(back(3))
  expect answer(eased + on_b1(finish(793)))
    == "✗B1 Already tight, peak 48.00 Nm, rundown 793.00, rise 60.00"
  expect answer(eased) == "✗B1 Loosened" and screen(eased).contains("B1 Crossed thread")
}

test "a stripped bolt has to be backed out too, but never by more than max_rundown" {
  (stripped, home) = (on_b1(stop(1450)), on_b1(finish(990)))
  expect answer(stripped + on_b1(back(each(3, 1439))) + home)
    == "✗B1 Already tight, peak 48.00 Nm, rundown 990.00, rise 60.00"
  expect answer(stripped + on_b1(back(1440)) + home) == good
}

test "loosenings add up to the last hundredth, even if the car leaves" {
  eased = crossed() + on_b1(back(150)) + each("", "car V2\ncar V1\n")
  expect answer(eased + on_b1(back(50)).replace("-50.00", "-49.99")) == "✗B1 Loosened"
  expect answer(eased + on_b1(back(50))) == "○B1 Loosened"
  expect answer(eased + on_b1(back(50)) + on_b1(finish(990))) == good
}

test "earlier pulls and second hits have to be backed out as well" {
  (lines, depth) = each(
    (on_b1(stop(300)) + crossed(), 500),
    (on_b1(finish(990)) + on_b1([(0, 0), (1, 60), (4, 60)]), 1054),
  )
  expect answer(lines + on_b1(back(depth - 1))) == "✗B1 Loosened"
  expect answer(lines + on_b1(back(depth))) == "○B1 Loosened"
}

test "any loosening frees a passed bolt, which then counts as all the way out" {
  freed = on_b1(finish(990)) + on_b1(back(3))
  expect answer(freed) == "○B1 Loosened"
  expect answer(freed + crossed() + on_b1(back(199))) == "✗B1 Loosened"
  expect answer(freed + crossed() + on_b1(back(200))) == "○B1 Loosened"
}
