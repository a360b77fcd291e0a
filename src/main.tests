// These tests run the real main on a simulated machine, so waiting takes no time.
import extra/tui
import server/scenarios {
  CommandResult, HostProcess, becomes_true, run_command, start_command, write_file,
}
import ./fixtures {
  complete_car, crossed, dragging, finish, good_runs, loosening, on_b1, run_on, the_rest,
  with_start_angle,
}
import ./plan { example_source }
import ./screens { left }

fn shows(display: HostProcess, expected: Str) -> Bool {
  becomes_true(1s, () => {
    var pane = tui.Pane.new(80, 24, 0)
    _ = pane.push(display.terminal_output().bytes)
    pane.frame(0).text().contains(expected)
  })
}

fn start_watching() -> HostProcess {
  write_file("plan.json", example_source)
  start_command("watch plan.json feed", has_terminal: true)
}

test "it waits for the feed, follows it, and says when it's gone" with scenarios {
  scenarios.run(main, autostart: false, () => {
    display = start_watching()
    expect shows(display, "FEED LOST")
    write_file("feed", complete_car("V1"))
    expect shows(display, "COMPLETE")
    write_file("feed", complete_car("V1") + run_on("B2", loosening))
    expect shows(display, "7 of 8")
    scenarios.remove_file("feed")
    expect shows(display, "FEED LOST")
    display.type_text("q")
    expect display.wait_for_exit(1s) == 0
  })
}

test "a car isn't called complete while the feed stops partway through a line" with scenarios {
  // Zeros are what a power cut can leave in place of the newest lines.
  torn = each("run A1", "car V2", "\x00".repeat(100), "# shift ch" + "\x00".repeat(100))
  scenarios.run(main, autostart: false, () => {
    write_file("feed", complete_car("V1"))
    display = start_watching()
    expect shows(display, "COMPLETE")
    write_file("feed", complete_car("V1") + torn)
    expect shows(display, "CATCHING UP   Car V1   8 of 8")
    write_file("feed", complete_car("V1") + "# a comment that isn't finished")
    expect shows(display, "COMPLETE")
    display.type_text("q")
    expect display.wait_for_exit(1s) == 0
  })
}

test "a bolt that was picked doesn't hide the newest curve after the feed is replaced"
    with scenarios {
  scenarios.run(main, autostart: false, () => {
    write_file("feed", "car V1\n" + good_runs("A1 A2"))
    display = start_watching()
    expect shows(display, "A2: M12")
    display.type_text(left)
    expect shows(display, "A1: M12")
    write_file("feed", "car V2\n" + good_runs("B1"))
    expect shows(display, "B1: M10")
    write_file("feed", "car V2\n" + good_runs("B1") + run_on("B2", crossed))
    expect shows(display, "Crossed thread, peak")
    display.type_text("q")
    expect display.wait_for_exit(1s) == 0
  })
}

test "replacing the feed closes a record, even if the new feed has the same car" with scenarios {
  scenarios.run(main, autostart: false, () => {
    write_file("feed", "car V1\n" + good_runs("A1 A2"))
    display = start_watching()
    expect shows(display, "A2: M12")
    display.type_text("4\r")
    expect shows(display, "Run 2 of 2")
    write_file("feed", "car V1\n" + good_runs("B1") + "car V2\n")
    expect shows(display, "2 cars")
    display.type_text("q")
    expect display.wait_for_exit(1s) == 0
  })
}

test "a second display, or a restarted one, shows the same car" with scenarios {
  scenarios.run(main, autostart: false, () => {
    write_file("feed", complete_car("V1") + run_on("B2", loosening))
    first = start_watching()
    second = start_watching()
    expect shows(first, "Car V1   7 of 8") and shows(second, "Car V1   7 of 8")
    first.signal(:kill)
    second.type_text("\x03")
    expect second.wait_for_exit(1s) == 130

    restarted = start_watching()
    expect shows(restarted, "Car V1   7 of 8")
    restarted.type_text("q")
    expect restarted.wait_for_exit(1s) == 0
  })
}

test "it says why it can't start" with scenarios {
  scenarios.run(main, autostart: false, () => {
    missing = run_command("watch plan.json feed")
    expect missing.exit_code == 2 and missing.stderr.contains("can't read the plan")

    write_file("plan.json", example_source.replace("[A1]", "    "))
    wrong = run_command("watch plan.json feed")
    expect wrong.exit_code == 2
    expect wrong.stderr == "tight: the plan is wrong: the diagram has no [A1]\n"

    write_file("plan.json", example_source)
    no_terminal = run_command("watch plan.json feed")
    expect no_terminal.exit_code == 1 and no_terminal.stderr.contains("can't use the terminal")
  })
}

test "the demo's keys only narrow a search" with scenarios {
  scenarios.run(main, autostart: false, () => {
    display = start_command("demo", has_terminal: true)
    display.type_text("4/txshlnaq1")
    expect shows(display, "Search: txshlnaq1") and shows(display, "0 of 25 cars")
    expect shows(display, "a auto on")
    display.type_text("\x03")
    expect display.wait_for_exit(1s) == 130
  })
}

test "the demo needs no files" with scenarios {
  scenarios.run(main, autostart: false, () => {
    display = start_command("demo", has_terminal: true)
    display.type_text("txt")
    expect shows(display, "A2 Crossed thread")
    display.type_text("q")
    expect display.wait_for_exit(1s) == 0
  })
}

fn report_on(id: Str, lines: Str) -> CommandResult {
  write_file("plan.json", example_source)
  write_file("feed", lines)
  run_command("report plan.json feed {id}")
}

test "it prints a car's record with no terminal" with scenarios {
  scenarios.run(main, autostart: false, () => {
    printed = """
      V1 Unfinished 0/8
      ·A1 ·A2 ·A3 ·A4 ✗B1 ·B2 ·B3 ·B4
      ○B1 Not seated, peak 7.00 Nm
      ✗B1 Crossed thread, peak 48.00 Nm, rundown 990.00, rise 60.00, breaks max_drag at 12.00
      """
    expect report_on("V1", "car V1\n" + on_b1(dragging) + on_b1(finish(690)))
      == CommandResult { exit_code: 1, stdout: "{printed}\n" }
  })
}

test "a report exits with 0 only if the car is complete at the end of the feed" with scenarios {
  scenarios.run(main, autostart: false, () => {
    lines = "car V1\n" + the_rest() + on_b1(finish(990))
    complete = report_on("V1", lines)
    expect complete.exit_code == 0 and complete.stdout.starts_with("V1 Complete 8/8\n")

    backlog = "#".repeat(2 << 20)
    for more in ["run B2"[..], "run B2\n", "{backlog}\nrun B2\n"] {
      running = report_on("V1", lines + more)
      expect running.exit_code == 1 and running.stdout.starts_with("V1 Unfinished 8/8\n")
      expect running.stdout.lines().size == 2 + 8
    }
  })
}

test "a car's id may look like an option" with scenarios {
  scenarios.run(main, autostart: false, () => {
    expect report_on("-7x", "car -7x\n").stdout.starts_with("-7x Unfinished 0/8\n")
  })
}

fn is_refused(ended: CommandResult, message: Str) -> Bool {
  ended.exit_code == 2 and ended.stdout == "" and ended.stderr.contains(message)
}

test "a report on an unknown car, a missing feed or a bad plan is only a message" with scenarios {
  scenarios.run(main, autostart: false, () => {
    for id in ["v1", "V9", "V"] {
      expect is_refused(report_on(id, complete_car("V1")), "the feed has no car {id}")
    }

    expect is_refused(run_command("report plan.json missing V1"), "can't read the feed")
    expect is_refused(run_command("report missing feed V1"), "can't read the plan")
    expect is_refused(run_command("report feed feed V1"), "the plan is wrong")
  })
}

test "a start_angle that isn't from 0 to rehit_angle is a bad plan" with scenarios {
  scenarios.run(main, autostart: false, () => {
    write_file("feed", complete_car("V1"))
    for angle in ["15.01"[..], "15.001", "-1", "-0.01", "1e30", "null", "true", `"five"`] {
      write_file("plan.json", with_start_angle(angle))
      expect is_refused(run_command("watch plan.json feed"), "start_angle")
      expect is_refused(run_command("report plan.json feed V1"), "start_angle")
    }
  })
}
