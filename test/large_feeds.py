#!/usr/bin/env python3
"""Runs the built program, $PROGRAM, on very large feeds, and waits for the right screen."""
import fcntl
import itertools
import json
import os
import pty
import select
import struct
import subprocess
import termios
import time

UP = b"\x1b[A"
REDRAW = b"\x0c"  # Without this, only the cells that have changed are sent.
BOLTS = [f"B{n}" for n in range(8)]
LIMITS = dict(
    seat_torque=8, target_torque=45, max_torque=52, min_rundown=540, max_rundown=1440, max_drag=4,
    seating_angle=30, min_rise=40, max_rise=80, max_fall=4, min_final_slope=0.2, rehit_angle=15,
    play=2, max_step=10,
)


def good_samples(count):
    """A curve that seats at 600 degrees, and reaches 47 Nm at 660."""
    angles = (660 * n / count for n in range(count + 1))
    return "".join(f"{angle:.2f} {max(1, 8 + (angle - 600) * 0.65):.2f}\n" for angle in angles)


def expect_screen(name, pieces, expected, then=()):
    """`then` has keys to type afterward, each with the text to wait for."""
    with open("feed", "w") as feed:
        feed.writelines(pieces)

    keyboard, terminal = pty.openpty()
    fcntl.ioctl(terminal, termios.TIOCSWINSZ, struct.pack("4H", 24, 80, 0, 0))
    started = time.monotonic()
    program = subprocess.Popen(
        [os.environ["PROGRAM"], "watch", "plan.json", "feed"], stdin=terminal, stdout=terminal
    )
    os.close(terminal)
    try:
        for keys, text in [(b"", expected), *then]:
            os.write(keyboard, keys + REDRAW if keys else b"")
            output = b""
            while text not in output:
                assert time.monotonic() - started < 120, (name, text, output[-2000:])
                if select.select([keyboard], [], [], 1)[0]:
                    output = output[-2000:] + os.read(keyboard, 65536)

        os.write(keyboard, b"q")
        try:
            while os.read(keyboard, 65536):
                pass
        except OSError:
            pass  # On Linux, this is how a read says that the program has closed the terminal.
        assert program.wait() == 0
    finally:
        program.kill()
    print(f"{name}: {os.path.getsize('feed') >> 20} MB in {time.monotonic() - started:.1f} s")


def expect_report(car, exit_code, lines):
    started = time.monotonic()
    command = [os.environ["PROGRAM"], "report", "plan.json", "feed", car]
    done = subprocess.run(command, capture_output=True, encoding="utf-8", timeout=120)
    assert (done.returncode, done.stdout.splitlines()) == (exit_code, lines), done
    print(f"the report on {car}: {time.monotonic() - started:.1f} s")


def write_plan(limits):
    with open("plan.json", "w") as plan:
        joint = dict(name="M10", bolts=BOLTS, limits=limits)
        json.dump(dict(station="S", diagram=[f"[{bolt}]" for bolt in BOLTS], joints=[joint]), plan)


write_plan(LIMITS)
samples = good_samples(660)
runs = "".join(f"run {bolt}\n{samples}end\n" for bolt in BOLTS)
expect_screen("a day of cars", (f"car V{n}\n{runs}" for n in range(1000)), b"COMPLETE   Car V999")

short = "".join(f"{n} {1 if n < 200 else 8 + (n - 200) * 0.65:.2f}\n" for n in range(261))
expect_screen(
    "10,000 cars",
    itertools.chain(
        ["car C0\n", runs.replace(f"run B1\n{samples}", f"run B1\n{short}")],
        (f"car C{n}\n{runs}" for n in range(1, 10_000)),
    ),
    b"COMPLETE   Car C9999",
    then=[
        (b"3\r" + UP * 6, "rundown 200°".encode()),
        (b"4/c9500\r", "rundown 600°".encode()),
        (b"4/c1\x1b[F\r", b"C1 Complete 8/8"),
        (UP * 7, b"The curve is no longer kept."),
    ],
)
expect_report(
    "C1",
    0,
    [
        "C1 Complete 8/8",
        " ".join(f"✓{bolt}" for bolt in BOLTS),
        *(f"✓{bolt} Good, peak 47.00 Nm, rundown 600.00, rise 60.00" for bolt in BOLTS),
    ],
)
expect_screen(
    "many unfinished cars",
    [*(f"car V{n}\n" for n in range(200_000)), runs],
    b"COMPLETE   Car V199999",
    then=[(b"4/v123456\r", b"No run has ended")],
)
expect_screen(
    "one huge run",
    ["car V\nrun B0\n", good_samples(1_000_000), "end\n"],
    b"IN PROGRESS   Car V   1 of 8",
)
expect_screen(
    "the longest rundown, in 89 pulls",
    [
        "car V\n",
        *["run B0\n" + "".join(f"{n / 1000} 1\n" for n in range(16_001)) + "end\n"] * 88,
        "run B0\n0 1\n10 1\n20 1\n30 1\n",
        *(f"{32 + n} {8 + n * 0.65:.2f}\n" for n in range(61)),
        "end\n",
    ],
    b"IN PROGRESS   Car V   1 of 8",
)
expect_screen(
    "the longest rundown, in 142,000 Barely turned runs, each backed off halfway",
    [
        "car V\n",
        *["run B0\n0 1\n0.02 1\nend\nrun B0\n0 -8\n-0.01 0\nend\n"] * 142_000,
        "run B0\n0 1\n10 1\n",
        *(f"{20 + n} {8 + n * 0.65:.2f}\n" for n in range(61)),
        "end\n",
    ],
    b"IN PROGRESS   Car V   1 of 8",
)
expect_screen(
    "second hits of a hundredth of a degree",
    ["car V\n", runs, *["run B0\n0 0\n0.01 47\nend\n"] * 1501],
    b"B0 Tightened twice",
)
expect_screen(
    "the deepest failed bolt, backed out by a hundredth of a degree at a time, but for the last",
    [
        "car V\nrun B0\n",
        *(f"{n} 1\n" for n in range(1451)),
        "end\n",
        *["run B0\n0 -8\n-0.01 0\nend\n"] * 143_999,
    ],
    "Left to loosen: B0 0.01°".encode(),
    then=[(b"1", b"B0 Stripped thread")],
)
expect_screen("one huge line", ["car V\n", "x " * 10_000_000, "\n"], b"HOLD")

write_plan(dict(LIMITS, start_angle=15))
expect_screen(
    "a kick of a million samples",
    ["car V\nrun B0\n0 0\n", "0 44\n" * 1_000_000, samples, "end\n"],
    b"IN PROGRESS   Car V   1 of 8",
    then=[(b"1", "rundown 600°".encode())],
)
expect_screen(
    "second hits of a hundredth of a degree, each inside the kick",
    ["car V\n", runs, *["run B0\n0 0\n0.01 44\nend\n"] * 1501],
    b"B0 Tightened twice",
)
