// tight watch PLAN FEED
// tight report PLAN FEED CAR
// tight demo
//
// Shows an assembly station's tightenings on the terminal until the user quits, or prints the
// record of one car.
import cli
import io
import screen_io { ScreenIo }
import system
import terminal
import extra/term_ui as ui
import ./app { App }
import ./demo { Demo }
import ./follower { Follower }
import ./plan { Plan }
import ./record
import ./view

// Checks each tightening's curve, and shows which bolts need rework.
data Options { command: Command }

type Command =
  | watch(plan: cli.File, feed: cli.File)  // follow a wrench's FEED, with the limits in PLAN
  | report(plan: cli.File, feed: cli.File, car: cli.AnyText)  // print the record of CAR
  | demo  // try the display with a pretend wrench

Options is cli.Cli { command as "COMMAND" }

// How long the program has to finish after a signal such as SIGTERM.
const time_to_stop = 5s
const poll_interval = 50ms

// Runs the view until it ends, puts the terminal back, and returns the exit code. There's no undo
// after a panic, since a screen that had silently stopped following the wrench would mislead.
fn run_on_screen(show: fn(edit ui.ViewProvider)) -> u8 {
  (ending, received) = terminal.full_screen(time_to_stop, screen => with ScreenIo = screen.io() {
    ui.run_without_undo(view: show)
  }) catch e {
    return io.report(1, "tight: can't use the terminal: {e}")
  }

  // If a signal stopped the program, it exits by that signal once main has returned.
  if received is some(signal) { Signals.exit_with_signal(signal) }
  match ending {
    :quit => 0
    :interrupted => 130  // as a shell reports Ctrl-C
  }
}

// If there's no plan to return, this says why on standard error.
fn read_plan(path: Path) -> Plan? {
  source = io.read(path) catch e {
    Log.line("tight: can't read the plan: {e}")
    return none
  }

  Plan.from_json(source) catch e {
    Log.line("tight: the plan is wrong: {system.unquoted_line(e.reason)}")
    return none
  }
}

fn watch(plan_path: Path, feed_path: Path) -> u8 {
  var app = App.new(read_plan(plan_path) else return 2), follower = Follower.new()
  run_on_screen((edit provider) => with ui.View = edit provider {
    if ui.every("poll", if app.link is :catching_up { 1ms } else { poll_interval }) {
      app.link = follower.poll(feed_path, edit app.station)
    }

    view.show(edit app)
  })
}

// This reads the feed just as the display does, so that the two agree about a half-written line.
fn report(plan_path: Path, feed_path: Path, id: Str) -> u8 {
  claim if result == 0 {
    any record.standing(_, car) returned found { car.id == id and found.is_complete }
  }

  var app = App.new(read_plan(plan_path) else return 2), follower = Follower.new()
  while app.link is :catching_up { app.link = follower.poll(feed_path, edit app.station) }
  if app.link is :lost(reason) {
    return io.report(2, "tight: can't read the feed: {system.unquoted_line(reason)}")
  }

  car = app.station.find_car(id) else return io.report(2, "tight: the feed has no car {id}")
  io.write_stdout(record.report(app, car)) catch e {
    return io.report(2, "tight: can't write the record: {e}")
  }

  if record.standing(app, car).is_complete { 0 } else { 1 }
}

fn run_demo() -> u8 {
  var app = App { ..App.new(Plan.example()), link: :live }
  var line = Demo.start(edit app.station)
  run_on_screen((edit provider) => with ui.View = edit provider {
    view.show(edit app)
    line.show(edit app)
  })
}

fn main() -> u8 {
  options = cli.read<Options>("tight") catch e { return cli.report(e) }
  match options.command {
    :watch(plan_file, feed_file) => watch(plan_file.path(), feed_file.path())
    :report(plan_file, feed_file, id) => report(plan_file.path(), feed_file.path(), id.text())
    :demo => run_demo()
  }
}
