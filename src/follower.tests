import system { FakeDisk }
import ./fixtures { complete_car, good_runs }
import ./plan { Plan }

with Fs, Disk, FileInfo, FileControl = FakeDisk.new()

type Rig { follower: Follower = Follower.new(), station: Station = Station.new(Plan.example()) }

fn Rig.poll(edit self) -> Link { @follower.poll("feed", edit @station) }

// Writes the file in place, so that it's still the same file, and then polls.
fn Rig.see(edit self, contents: Str) -> Link {
  Fs.files["feed"] = copy contents.bytes
  @poll()
}

test "it doesn't matter where a write is cut" (cut: u16) {
  lines = ("car V1\n" + good_runs("B1")).replace("\n", "\r\n")
  var rig = Rig {}
  written = lines[..cut % lines.size]
  is_between_lines = written.is_empty() or written.ends_with("\n")
  expect rig.see(written) == if is_between_lines { :live } else { :mid_line }
  expect rig.station.newest is none
  expect rig.see(lines) == :live and rig.poll() == :live
  expect rig.station.car?.accepted() == 1 and rig.station.last_problem is none
}

test "a long backlog is read in pieces" {
  var rig = Rig {}
  expect rig.see("#\n".repeat(piece_bytes / 2) + "car V1\n") == :catching_up
  expect rig.poll() == :live and rig.station.car?.id == "V1"
}

test "a file that's cut or rewritten is read from its start" {
  var rig = Rig {}
  _ = rig.see(complete_car("V1"))
  expect rig.see("car V2\n" + "#\n".repeat(each(0, 100_000))) == :live
  expect rig.station.car?.id == "V2" and rig.station.departed.is_empty()
}

test "another file is read from its start, even if it ends the same" {
  var rig = Rig {}
  _ = rig.see(complete_car("V1"))
  Fs.files["new"] = copy complete_car("V2").bytes
  io.rename("new", "feed")
  expect rig.poll() == :live and rig.station.car?.id == "V2"
}

test "a file that's missing is waited for" {
  var rig = Rig {}
  expect rig.poll() == :lost("feed: no such file or folder")
  expect rig.see("car V1\n") == :live and rig.station.car?.id == "V1"
}

test "a folder isn't a feed" {
  var rig = Rig {}
  io.make_folders("feed")
  expect rig.poll() is :lost(_)
}

test "whichever reads fail, no line is lost or read twice, and the link isn't live too soon" {
  runs = ["car V1\n", good_runs("B1"), good_runs("B2"), good_runs("B3")]
  var rig = Rig {}
  simulate(
    () => for count in 1..=runs.size {
      link = rig.see(runs[..count].join(""))
      expect link is :lost(_) or (link == :live and rig.station.car?.accepted() == count - 1)
    }
  )

  expect rig.poll() == :live and rig.station.car?.accepted() == 3
  expect rig.station.runs_started == 3 and rig.station.last_problem is none
}

test "a line that spans two pieces of a backlog is read whole" {
  var rig = Rig {}
  expect rig.see("#\n".repeat(piece_bytes / 2 - 2) + "car V1\n") == :catching_up
  expect rig.poll() == :live and rig.station.car?.id == "V1" and rig.station.last_problem is none
}

test "half a line of the old file isn't joined to the new one" {
  var rig = Rig {}
  expect rig.see("car V1\nrun A") == :mid_line
  expect rig.see("car V2\n") == :live and rig.station.car?.id == "V2"
}
