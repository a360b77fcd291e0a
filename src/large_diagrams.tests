// A diagram is shown whole, or the screen says that it doesn't fit.
import extra/term_ui as ui
import ./app { App }
import ./fixtures { finish, run_on }
import ./plan { Plan, example_source }
import ./screens { app_after, render, right }
import ./view

// Returns a car with B3 crossed, whose diagram is the example's with more rows and columns.
fn enlarged(rows: Size, columns: Size) -> App {
  source = example_source.utf8_lossy()
    .replace(`[A2] │",`, `[A2] │",` + `"│",`.repeat(rows))
    .replace("[B4]", " ".repeat(columns) + "[B4]")
  app_after("car V1\n" + run_on("B3", finish(200)), Plan.from_json(source))
}

// Returns the size that the screen asks for, if it says that the diagram doesn't fit.
fn size_asked(screen: Str) -> (Int, Int)? {
  if not screen.contains("The diagram doesn't fit.") { return none }
  words = screen.words().list()
  at = words.find("by") else panic("it gives no size: {screen}")
  (try words[at - 1].to_int(), try words[at + 1].trim_suffix(".").to_int())
}

fn shows_every_bolt(screen: Str) -> Bool {
  "·A1 ·A2 ·A3 ·A4 ·B1 ·B2 ✗B3 ·B4".words().all(bolt => screen.contains(bolt))
}

fn expect_the_rest_in_view(screen: Str) {
  expect screen.contains("B3 Crossed thread")
  expect screen.contains("  45 ") and screen.contains("Nm rundown 200°")
  expect screen.lines().last() == "left previous bolt  right next bolt  q quit"
}

test "a diagram that's too tall or too wide says what size it needs" {
  var app = each(enlarged(14, 0), enlarged(0, 60))
  small = render(edit app).text()
  expect_the_rest_in_view(small)

  size = size_asked(small) else panic("there's no notice: {small}")
  large = render(edit app, size: size).text()
  expect_the_rest_in_view(large)
  expect shows_every_bolt(large) and not large.contains("doesn't fit")
}

type Rows = Int where 0 <= it <= 30
type Columns = Int where 0 <= it <= 80

test "on any terminal from 80 by 24, every bolt shows, or else the size at which they would" (
  diagram: (Rows, Columns),
  spare: (Rows, Columns),
) {
  var app = enlarged(diagram.0, diagram.1)
  (columns, rows) = (80 + spare.1, 24 + spare.0)
  screen = render(edit app, size: (columns, rows)).text()
  expect_the_rest_in_view(screen)
  expect shows_every_bolt(screen) == (size_asked(screen) is none)

  // That size is enough, and nothing less would do.
  size = size_asked(screen) else return
  large = render(edit app, size: size).text()
  expect_the_rest_in_view(large)
  expect shows_every_bolt(large) and not large.contains("doesn't fit")
  for smaller in [(size.0 - 1, size.1), (size.0, size.1 - 1)] {
    if smaller.0 >= 80 and smaller.1 >= 24 {
      expect size_asked(render(edit app, size: smaller).text()) == size
    }
  }
}

test "the notice follows the terminal's size, and the arrows still work" {
  var app = enlarged(14, 0), session = ui.Session.new((80, 24))
  for size in [(80, 24), (80, 32), (80, 31)] {
    session.resize(size)
    frame = session.render((edit provider) => with ui.View = edit provider { view.show(edit app) })
    expect size_asked(frame.text()) == if size.1 < 32 { some((80, 32)) } else { none }
  }

  expect render(edit app, right).text().contains("No curve since this car arrived.")
}
