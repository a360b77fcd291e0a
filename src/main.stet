// tight watch PLAN FEED
// tight demo
//
// Shows an assembly station's tightenings on the terminal until the user quits.
import cli
import io
import screen_io { ScreenIo }
import system
import terminal
import extra/term_ui as ui
import ./app { App }
import ./demo { Demo }
import ./follower { Follower }
import ./plan { Plan }
import ./view

// Checks each tightening's curve, and shows which bolts need rework.
data Options { command: Command }

type Command =
  | watch(plan: cli.File, feed: cli.File)  // follow a wrench's FEED, with the limits in PLAN
  | demo                                   // try the display with a pretend wrench

Options is cli.Cli { command as "COMMAND" }

// How long the program has to finish after a signal such as SIGTERM.
const time_to_stop = 5s
const poll_interval = 50ms

// Runs the view until it ends, puts the terminal back, and returns the exit code. There's no undo
// after a panic, since a screen that had silently stopped following the wrench would mislead.
fn run_on_screen(show: fn(edit ui.ViewProvider)) -> u8 {
  (ending, received) = terminal.full_screen(time_to_stop, screen => with ScreenIo = screen.io() {
    ui.run_without_undo(view: show)
  }) catch e {
    return io.report(1, "tight: can't use the terminal: {e}")
  }

  // If a signal stopped the program, it exits by that signal once main has returned.
  if received is some(signal) { Signals.exit_with_signal(signal) }
  match ending {
    :quit => 0
    :interrupted => 130  // as a shell reports Ctrl-C
  }
}

fn watch(plan_path: Path, feed_path: Path) -> u8 {
  source = io.read(plan_path) catch e { return io.report(2, "tight: can't read the plan: {e}") }
  checked = Plan.from_json(source) catch e {
    return io.report(2, "tight: the plan is wrong: {system.unquoted_line(e.reason)}")
  }

  var app = App.new(checked), follower = Follower.new()
  run_on_screen((edit provider) => with ui.View = edit provider {
    if ui.every("poll", if app.link is :catching_up { 1ms } else { poll_interval }) {
      app.link = follower.poll(feed_path, edit app.station)
    }

    view.show(edit app)
  })
}

fn run_demo() -> u8 {
  var app = App { ..App.new(Plan.example()), link: :live }
  var line = Demo.start(edit app.station)
  run_on_screen((edit provider) => with ui.View = edit provider {
    view.show(edit app)
    line.show(edit app)
  })
}

fn main() -> u8 {
  options = cli.read<Options>("tight") catch e { return cli.report(e) }
  match options.command {
    :watch(plan_file, feed_file) => watch(plan_file.path(), feed_file.path())
    :demo => run_demo()
  }
}
