import ./fixtures {
  back, complete_car, crossed, dragging, finish, good_runs, on_b1, run_on, the_rest,
}
import ./screens { Display, down, listed, picked, screen_after, up }

test "cars that left unfinished are listed with their faults, newest first" {
  lines = "car V1\n"
    + good_runs("A1 A2 A3 A4 B3 B4")
    + run_on("B2", crossed)
    + complete_car("V2")
    + complete_car("V3")
    + "end\ncar V4\n"
  screen = screen_after(lines, "3")
  expect screen.contains("3 Unfinished (2)") and screen.contains("2 of 3 cars left unfinished")
  expect screen.lines()[6].contains("V3  8/8  On hold (Feed line ")
  expect screen.lines()[7].contains("V1  6/8  B1 Not tightened, B2 Crossed thread")
}

test "page 4 lists every car once, the latest to arrive first" {
  away = "car V1\n" + the_rest() + on_b1(finish(200)) + "car V2\n" + on_b1(finish(990))
  var display = Display(away + "car V1\n" + on_b1(back(300)) + on_b1(finish(990)))
  expect listed(display.press("4")) == ["V1 Complete after rework 8/8", "V2 Unfinished 1/8"]
  expect listed(display.add(complete_car("V3") + "car V2\nend\ncar V2\n"))
    == ["V2 On hold 1/8", "V3 Complete 8/8", "V1 Complete after rework 8/8"]
}

test "a pick stays with its car as others arrive and come back" {
  var display = Display("car V1\ncar V2\ncar V3\ncar V4\n")
  _ = display.press(each("3", "4" + down))
  expect picked(display.add("car V5\ncar V6\n")).starts_with("V3 ")
  expect picked(display.press(down)).starts_with("V2 ")
  expect picked(display.add("car V1\n" + List.filled_by(40, n => "car W{n}\n").join("")))
    .starts_with("V2 ")
  expect picked(display.press(up)).starts_with("V3 ")
}

test "a pick doesn't pass to another car when its own leaves the Unfinished page" {
  var display = Display("car V1\ncar V2\ncar V3\n")
  _ = display.press("3" + down)
  expect picked(display.add("car V1\n")) == "The picked car is no longer in this list."
  expect picked(display.add("car V4\n")).starts_with("V1 ")

  _ = display.add("car V1\n")
  moved = display.press(down)
  expect picked(moved).starts_with("V4 ") and not moved.text().contains("no longer")
}

test "the pick starts on the latest car once a backlog has been read" {
  var display = Display("car V1\n")
  display.app.link = :catching_up
  _ = display.press("4")
  display.app.link = :live
  expect picked(display.add("car V2\n")).starts_with("V2 ")
  expect picked(display.add("car V3\n")).starts_with("V2 ")
  expect picked(display.press("4")).starts_with("V3 ")
}

fn three_cars() -> Text {
  "car AQ1\n" + on_b1(dragging) + on_b1(finish(690)) + "car B2\ncar cq12\n"
}

test "a search finds a car, whose record then follows the feed" {
  var display = Display(three_cars())
  expect listed(display.press("4/q1"))
    == ["Search: q1▏", "cq12 Unfinished 0/8", "AQ1 Unfinished 0/8"]
  expect not display.session.has_quit()
  expect picked(display.press(down + "\r")).starts_with("✗B1 Crossed thread")
  expect display.press(up).text().contains("rundown 300°")

  screen = display.add(on_b1(finish(990)) + "car AQ1\n" + on_b1(back(300))).text()
  expect screen.contains("Car AQ1") and screen.contains("Run 1 of 3")
  expect screen.contains("rundown 300°")
}

test "Backspace widens a search, and Esc ends it but keeps the pick" {
  var display = Display(three_cars())
  expect listed(display.press("4/aQ1é")) == ["Search: aQ1é▏"]
  expect listed(display.press(each("\r\x7f", "\x08")))[1..] == ["AQ1 Unfinished 0/8"]
  expect listed(display.press("\x7f".repeat(5))).size == 1 + 3

  ended = display.press("q\x1b")
  expect listed(ended).size == 3 and picked(ended).starts_with("AQ1 ")
  _ = display.press("q")
  expect display.session.has_quit()
}

test "a search takes in new cars, and outlasts a record and a new feed" {
  var display = Display(three_cars())
  _ = display.press("4/\x1b[200~Q1\n\x1b[201~")
  more = display.add("car Éq1\ncar B3\n")
  expect listed(more)[1] == "Éq1 Unfinished 0/8" and picked(more).starts_with("cq12 ")
  expect listed(display.press("\r\x1b\x7f\x7féQ"))[1..] == ["Éq1 Unfinished 0/8"]

  display.app.station = Station.new(display.app.station.plan, feed_number: 1)
  expect listed(display.press("q")) == ["Search: éQq▏"] and not display.session.has_quit()
}

test "only page 4 has a search" {
  var display = Display(three_cars())
  expect not display.press(each("1", "2", "3", "4\r") + "/q").text().contains("Search")
  expect display.session.has_quit()
}
