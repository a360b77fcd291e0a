import system { FakeDisk }
import ./fixtures { sparse_run_on }
import ./follower { Follower }
import ./screens { render, right }

with Fs, Disk, FileInfo, FileControl = FakeDisk.new()

type RunCount = Int where 0 <= it <= 2
type Step = pick | run | new_feed(RunCount)
type Steps = List<Step> where it.size <= 10

test "a pick lasts until the next run, and never comes back, whatever happens to the feed" (
  steps: Steps,
) {
  var app = App.new(Plan.example()), follower = Follower.new()
  var written = "", is_picked = false
  run = sparse_run_on("B1", "0 0, 5 47")
  for at, step in [Step.new_feed(1)] + steps {
    match step {
      :pick => _ = render(edit app, right)
      :run => written += run
      :new_feed(runs) => written = "car V{at}\n" + run.repeat(runs)
    }

    Fs.files["feed"] = copy written.bytes
    app.link = follower.poll("feed", edit app.station)
    is_picked = step is :pick or (is_picked and step is :new_feed(0))
    expect (app.picked_bolt() is not none) == is_picked
    if not is_picked and written.contains(run) {
      expect render(edit app).text().contains("Already tight, peak 47.00 Nm")
    }
  }
}
