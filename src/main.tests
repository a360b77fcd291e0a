// These tests run the real main on a simulated machine, so waiting takes no time.
import extra/tui
import server/scenarios { HostProcess, becomes_true, run_command, start_command, write_file }
import ./fixtures { complete_car, crossed, good_runs, loosening, run_on }

const example_plan: [u8] = embed "../examples/plan.json"

fn shows(display: HostProcess, expected: Str) -> Bool {
  becomes_true(1s, () => {
    var pane = tui.Pane.new(80, 24, 0)
    _ = pane.push(display.terminal_output().bytes)
    pane.frame(0).text().contains(expected)
  })
}

fn start_watching() -> HostProcess {
  write_file("plan.json", example_plan)
  start_command("watch plan.json feed", has_terminal: true)
}

test "it waits for the feed, follows it, and says when it's gone" with scenarios {
  scenarios.run(main, autostart: false, () => {
    display = start_watching()
    expect shows(display, "FEED LOST")
    write_file("feed", complete_car("V1"))
    expect shows(display, "COMPLETE")
    write_file("feed", complete_car("V1") + run_on("B2", loosening))
    expect shows(display, "7 of 8")
    scenarios.remove_file("feed")
    expect shows(display, "FEED LOST")
    display.type_text("q")
    expect display.wait_for_exit(1s) == 0
  })
}

test "a car isn't called complete while the feed stops partway through a line" with scenarios {
  // Zeros are what a power cut can leave in place of the newest lines.
  torn = each("run A1", "car V2", "\x00".repeat(100), "# shift ch" + "\x00".repeat(100))
  scenarios.run(main, autostart: false, () => {
    write_file("feed", complete_car("V1"))
    display = start_watching()
    expect shows(display, "COMPLETE")
    write_file("feed", complete_car("V1") + torn)
    expect shows(display, "CATCHING UP   Car V1   8 of 8")
    write_file("feed", complete_car("V1") + "# a comment that isn't finished")
    expect shows(display, "COMPLETE")
    display.type_text("q")
    expect display.wait_for_exit(1s) == 0
  })
}

test "a bolt that was picked doesn't hide the newest curve after the feed is replaced"
    with scenarios {
  scenarios.run(main, autostart: false, () => {
    write_file("feed", "car V1\n" + good_runs("A1 A2"))
    display = start_watching()
    expect shows(display, "A2: M12")
    display.type_text("\x1b[D")
    expect shows(display, "A1: M12")
    write_file("feed", "car V2\n" + good_runs("B1"))
    expect shows(display, "B1: M10")
    write_file("feed", "car V2\n" + good_runs("B1") + run_on("B2", crossed))
    expect shows(display, "Crossed thread, peak")
    display.type_text("q")
    expect display.wait_for_exit(1s) == 0
  })
}

test "a second display, or a restarted one, shows the same car" with scenarios {
  scenarios.run(main, autostart: false, () => {
    write_file("feed", complete_car("V1") + run_on("B2", loosening))
    first = start_watching()
    second = start_watching()
    expect shows(first, "Car V1   7 of 8") and shows(second, "Car V1   7 of 8")
    first.signal(:kill)
    second.type_text("\x03")
    expect second.wait_for_exit(1s) == 130

    restarted = start_watching()
    expect shows(restarted, "Car V1   7 of 8")
    restarted.type_text("q")
    expect restarted.wait_for_exit(1s) == 0
  })
}

test "it says why it can't start" with scenarios {
  scenarios.run(main, autostart: false, () => {
    missing = run_command("watch plan.json feed")
    expect missing.exit_code == 2 and missing.stderr.contains("can't read the plan")

    write_file("plan.json", example_plan.replace("[A1]", "    "))
    wrong = run_command("watch plan.json feed")
    expect wrong.exit_code == 2
    expect wrong.stderr == "tight: the plan is wrong: the diagram has no [A1]\n"

    write_file("plan.json", example_plan)
    no_terminal = run_command("watch plan.json feed")
    expect no_terminal.exit_code == 1 and no_terminal.stderr.contains("can't use the terminal")
  })
}

test "the demo needs no files" with scenarios {
  scenarios.run(main, autostart: false, () => {
    display = start_command("demo", has_terminal: true)
    display.type_text("txt")
    expect shows(display, "A2 Crossed thread")
    display.type_text("q")
    expect display.wait_for_exit(1s) == 0
  })
}
