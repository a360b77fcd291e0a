import ./fixtures { back, complete_car, finish, on_b1, the_rest }
import ./screens { Display, down, listed, picked, up }

test "page 4 lists every car once, the latest to arrive first" {
  away = "car V1\n" + the_rest() + on_b1(finish(200)) + "car V2\n" + on_b1(finish(990))
  var display = Display(away + "car V1\n" + on_b1(back(300)) + on_b1(finish(990)))
  expect listed(display.press("4")) == ["V1 Complete after rework 8/8", "V2 Unfinished 1/8"]
  expect listed(display.add(complete_car("V3") + "car V2\nend\ncar V2\n"))
    == ["V2 On hold 1/8", "V3 Complete 8/8", "V1 Complete after rework 8/8"]
}

test "a pick stays with its car as others arrive and come back" {
  var display = Display("car V1\ncar V2\ncar V3\ncar V4\n")
  _ = display.press(each("3", "4" + down))
  expect picked(display.add("car V5\ncar V6\n")).starts_with("V3 ")
  expect picked(display.press(down)).starts_with("V2 ")
  expect picked(display.add("car V1\n" + List.filled_by(40, n => "car W{n}\n").join("")))
    .starts_with("V2 ")
  expect picked(display.press(up)).starts_with("V3 ")
}

test "a pick doesn't pass to another car when its own leaves the Unfinished page" {
  var display = Display("car V1\ncar V2\ncar V3\n")
  _ = display.press("3" + down)
  expect picked(display.add("car V1\n")) == "The picked car is no longer in this list."
  expect picked(display.add("car V4\n")).starts_with("V1 ")

  _ = display.add("car V1\n")
  moved = display.press(down)
  expect picked(moved).starts_with("V4 ") and not moved.text().contains("no longer")
}

test "the pick starts on the latest car once a backlog has been read" {
  var display = Display("car V1\n")
  display.app.link = :catching_up
  _ = display.press("4")
  display.app.link = :live
  expect picked(display.add("car V2\n")).starts_with("V2 ")
  expect picked(display.add("car V3\n")).starts_with("V2 ")
  expect picked(display.press("4")).starts_with("V3 ")
}
