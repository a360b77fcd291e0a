import ./fixtures {
  back, breaks_six_limits, dragging, finish, good_runs, numbered_plan, on_b1, stop,
}
import ./screens { Display, down, picked, right, up }
import ./station { Station }

fn crossed_car() -> Text {
  "car V1\n" + on_b1(dragging) + on_b1(finish(690)) + "car V2\n"
}

test "Enter opens a record on its newest run, the arrows draw the others, and Esc goes back" {
  var display = Display(crossed_car())
  opened = display.press(each("3", "4" + down) + "\r")
  expect opened.text().lines()[5..7] == ["V1 Unfinished 0/8", "·A1 ·A2 ·A3 ·A4 ✗B1 ·B2 ·B3 ·B4"]
  expect picked(opened)
    == "✗B1 Crossed thread, peak 48.00 Nm rundown 990.00, rise 60.00 breaks max_drag at 12.00"
  expect opened.text().contains("rundown 990°") and opened.text().contains("Car V2")

  earlier = display.press(up)
  expect picked(earlier) == "○B1 Not seated, peak 7.00 Nm"
  expect earlier.text().contains("rundown 300°") and earlier.text().contains("Run 1 of 2")
  expect picked(display.press("\x1b")).starts_with("V1 ")
}

test "a record stays open and keeps its pick, while its car comes back and is worked on" {
  var display = Display(crossed_car())
  _ = display.press("3\r")
  _ = display.add(good_runs("B1") + "car V1\n")
  screen = display.add(on_b1(back(1050))).text()
  expect screen.contains("Run 2 of 3") and screen.contains("rundown 990°")
  expect screen.contains("·A4 ○B1 ·B2") and screen.contains("○B1 Loosened")

  // The car has left the Unfinished page, and is still the one that's picked.
  expect display.press("\x1b\r").text().contains("Run 3 of 3")
}

test "a record with no runs says so, until one ends" {
  var display = Display("car V1\nrun B1\n0 0\n")
  expect display.press("4\r" + up + down).text().contains("No run has ended on this car.")
  expect picked(display.add("end\n")) == "·B1 Barely turned, peak 0.00 Nm"
}

test "Enter does nothing in an empty list" {
  var display = Display("")
  expect not display.press(each("3", "4") + "\r" + down + "\r").text().contains("Run")
}

type BoltCount = Int where 1 <= it <= 300
type Length = Int where 1 <= it <= 70

test "every word of a record can be read at 80 by 24" (bolts: BoltCount, length: Length) {
  (id, unknown) = ("V".repeat(length), "Z".repeat(length))
  worst = on_b1(breaks_six_limits)
  runs = List.filled_by(8, n => on_b1(stop(20 + n) + [(50, 8), (60, 40 + n)])).join("")
  var display = Display("car {id}\n{worst}{runs}run {unknown}\n", numbered_plan(bolts, per_row: 6))

  var seen = Set<Text>()
  for typed in ["4\r"] + List.filled(25, up + right) {
    page = display.press(typed).text().lines()[5..].join(" ")
    for word in page.replace("│", " ").replace("┃", " ").words() { seen.add(word.trim_suffix(",")) }
  }

  printed = record.report(display.app, display.app.station.listed_car(id))
  for word in printed.words() { expect seen.has(word.trim_suffix(",")) }
}

type Step = key(u8) | scan(u8) | run | new_feed
type Steps = List<Step> where it.size <= 30

const keys: List<Str> = ["3", "4", "/", "v", "1", "\x7f", "\r", "\x1b", up, down, right]

test "whatever is pressed, runs and scans never move a pick or close a record" (
  steps: Steps,
  size: (u8, u8),
) {
  var display = Display("car V1\n" + on_b1(stop(20)) + "car V2\n")
  display.session.resize((size.0, size.1 % 50))
  _ = display.press("4")
  for step in steps {
    before = display.app.browser
    match step {
      :key(choice) => _ = display.press(keys[choice % keys.size])
      :scan(number) => _ = display.add("car V{number % 4}\n")
      :run => _ = display.add(on_b1(stop(20)))
      :new_feed => {
        station = display.app.station
        display.app.station = Station.new(station.plan, feed_number: station.feed_number + 1)
        _ = display.add("car V1\n")
        expect display.app.browser.picked_run is none
      }
    }

    if step is :scan(_) | :run and before.picked_car is not none {
      expect display.app.browser == before
    }
  }
}

test "marks that just fill the screen's width are all shown" {
  var display = Display("car V1\n", numbered_plan(18, per_row: 6))
  expect display.press("4\r").text().contains("·B18")
}
