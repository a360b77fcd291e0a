# Every Bolt Properly Tight

A terminal display for an assembly station. It follows a power wrench's torque and angle, finds
where each bolt seats, and compares the rise that follows with the engineer's limits. That catches
crossed threads, stripped threads and second hits, even when the wrench reached its target. It draws
the newest curve, fills in the car's bolt diagram, and shows what needs rework and which shapes are
becoming more common. It keeps a record of every car, to read on the screen or to print.

## Running it

    stet build
    tmp/main demo
    tmp/main watch examples/plan.json examples/feed.txt

The demo has a pretend wrench, which works by itself until you press one of the keys on its bottom
row. The last command shows a car with B1 passed and B2 crossed. Use a terminal of at least 80 by 24.
A diagram that's larger than the example's 26 by 6 takes its room from the plot and the rework list.
If it doesn't fit, a notice takes its place, and gives the terminal size that it needs.

| Key | What it does |
|-|-|
| 1, 2, 3, 4 | Shows the station, the trends, the cars that left unfinished, or every car |
| ← → | Shows each bolt's last curve, even from an earlier visit. Esc, or the next run, goes back to the newest |
| ↑ ↓ | Picks a car or a run, or scrolls a list |
| Enter | Opens the record of the car that's picked. Esc goes back to the list |
| / | On page 4, narrows the list to the ids that contain what you type, in either case. Esc ends that |
| q | Quits |

In the diagram, ✓ has passed, ✗ has failed, ○ is loose and · hasn't been touched. A failed bolt has
to be backed all the way out before it can pass, and the rework list says how many degrees are left.
In the plot, a good rise ends inside the box.

The operator may let go during the rundown and pull again. The pulls on a bolt are added up and
judged as one rundown, even those that show Barely turned, but the rise has to come in one pull.
Backing off a loose bolt takes that angle off its rundown, and forgets only the drag that it backs
over.

Every run adds its last angle less its first to how far its bolt is in, which stays between 0 and
`max_rundown`. A failed bolt keeps its fault until a loosening leaves that at 0, and then its rundown
starts afresh. Any loosening frees a passed bolt, and the station takes it to be all the way out. So
do back it out, or its next rundown will be too short. Forward runs on a passed bolt add up, whatever
their torque, and fail it beyond `rehit_angle`. After a missed scan, the first bolt that's tightened
again therefore shows Tightened twice, on the car before.

Small movements have two limits, and either could let a bad bolt pass:
- Movement within `play` is taken for the wrench's slack. A nudge of 2° that springs all the way back
  adds 2°, and one that only goes back 2° takes nothing off, so many of them can hide a short rundown.
- A bolt that's backed off to zero forgets all its drag, even that run's own. So if one run goes back
  past zero, and drags forward again to just short of it, that drag is lost.

The motor kicks when the trigger is pulled. If a joint has a `start_angle`, each forward run's torque
is ignored until it has first turned that far, though the plot still draws it. A fault there that's
gone by `start_angle` can't be told from a kick, so keep it as small as the wrench allows. A run that
stops sooner is Barely turned, and has no peak. But a run that reaches `target_torque` before
`start_angle` has no kick, and all its torque counts. NOTES.md has the exact rules.

The kick has two limits, and either could let a bad bolt pass:
- A second hit that stays under `target_torque`, and is over before `start_angle`, is taken for Barely
  turned. So it doesn't fail a bolt that has no pass. On a passed bolt it counts toward `rehit_angle`.
- A nudge that stops before `start_angle` has its drag counted only if that lasts to its furthest
  angle. So nudges that each coast a little can drive a dragging bolt home.

## A car's record

A record has the car's standing, its count of passes, any hold's reason, each bolt's mark, and every
ended run of all its visits, oldest first. On the screen, the picked run's curve is drawn beside it,
and ← → scroll the lines above the runs if there are more than five. To print one, with no terminal:

    $ tmp/main report examples/plan.json examples/feed.txt WVW-0417
    WVW-0417 Unfinished 1/8
    ·A1 ·A2 ·A3 ·A4 ✓B1 ✗B2 ·B3 ·B4
    ✓B1 Good, peak 48.00 Nm, rundown 590.00, rise 60.00
    ✓B1 Already tight, peak 48.00 Nm
    ✗B2 Crossed thread, peak 47.00 Nm, rundown 150.00, rise 190.00, breaks min_rundown max_drag at 110.00 max_rise

The standing is On hold, Unfinished or Complete, or Complete after rework if a bolt ever failed. Each
run has the mark that it left its bolt with. A forward run that isn't Bad data, and seats beyond
`rehit_angle`, also has its whole rundown, its rise and every limit that it broke. `max_drag` comes
with the least angle in the whole rundown at which its drag counts.

The exit code is 0 for a complete car and 1 for any other. It's 2 for an unknown car, a bad plan or a
feed that can't be read. The id has to be exact, and one such as `-h` needs `--` before it.

Records come from the feed, so they last as long as it does. A complete car's curves are dropped once
500 other cars have arrived, and its record then says so. Other cars keep theirs, at 16 bytes a
sample. With about 8,000 samples a car, 10,000 cars load in about 7 seconds, and take 100 MB if
they're complete, or 1.4 GB if none is.

## The feed

The wrench's controller appends lines to a file, which the display follows and never writes. After
a restart it reads the file again, so nothing is lost.

| Line | Meaning |
|-|-|
| `car WVW-0417` | This car has arrived, and the one before it has left |
| `run B1` | The wrench has started on this bolt |
| `612.5 21.3` | A sample: the angle in degrees, which falls when loosening, and the torque in Nm |
| `end` | The wrench has stopped |

Blank lines, and those that begin with `#`, are skipped. Every line needs its line break. A line
that can't be read puts the car on hold, and so does a zero byte, even in a comment.

The station has only the feed to go by, which has these limits:
- Lines aren't numbered, so whole lines that vanish can't be detected, and may hide a loosening or a
  scan. So may a line that's joined to a half-written comment.
- A car that comes back isn't held for what happened while it was away. If its return scan is
  garbled, it's the other car that is held, and work on this one goes unseen until it's scanned.
- The feed mustn't be edited, or replaced with a car at the station. An edit can go unseen until a
  restart, and a new feed forgets every car's hold, faults, drag and second hits.

## The plan

Start from [examples/plan.json](examples/plan.json). It has a diagram, with each bolt drawn as
`[name]`, and each kind of joint's bolts and limits. A car needs every one of those bolts.

| Limit | Meaning | A curve that breaks it is |
|-|-|-|
| `seat_torque` | The bolt seats when the torque first reaches this. The rundown is before that, and the rise after | Not seated |
| `target_torque`, `max_torque` | Where the peak must be | Under torque, Over torque |
| `min_rundown`, `max_rundown` | How far it turns before it seats, over all its pulls | Crossed, Seated late (Stripped if it never seats) |
| `max_drag`, `seating_angle` | The most torque in the rundown, apart from that many degrees at its end | Crossed |
| `min_rise`, `max_rise` | How far it turns after it seats, apart from coasting once the torque has dropped by more than `max_fall` | Too stiff, Too soft |
| `max_fall` | How far the torque may fall while the bolt still turns | Stripped |
| `min_final_slope` | The least Nm per degree in the last quarter of the rise | Stripped |
| `rehit_angle` | A bolt that seats within this angle was already tight. It's also how far forward runs may turn a passed bolt, in all | Already tight, Tightened twice |
| `play` | How far the wrench may spring back or coast as it lets go | Loosened, Changed direction |
| `max_step` | The widest angle between two samples | Bad data |
| `start_angle` | Until a forward run has first turned this far, its torque is the motor's kick, and isn't the seat, drag or the peak, unless it reaches `target_torque`. It may be from 0 to `rehit_angle`, and is 0 if it's left out | |

## What's proved

Here a bolt is *tight* if it's marked as passed or failed, and *free* otherwise.
A *gap* is a step between samples that's wider than `max_step`.

**From the file to a run** (follower.stet, feed.stet)
- While the feed's file only grows, the station gets each whole line once and in order, even if
  reads fail. Each look that doesn't fail reads a megabyte, or gets to the end. That it carries on
  from the last look, and doesn't start again as for a new file, is only tested.
- Only blank lines and comments are skipped, and no line with a zero byte is. Any other line is read
  as what its words say. It's called unreadable only if it isn't printable, or isn't one of the four
  kinds.
- A run has all the samples between its `run` and its `end`, in order, and no others. An unreadable
  line in between fails its bolt, and so does a run that's cut off by another run or car.

**The kick** (kick.stet, station.stet, harm.stet)
- A run is judged with all of its angles, and with its kick's torque taken as zero. **So the rules
  below say nothing about torque in the kick,** unless they mention it. The kick's two limits,
  under "Running it", say what that can hide.
- No torque is ignored once the wrench has turned `start_angle`, or in a run that goes backward.
- Torque that reaches `target_torque` is never ignored. If it comes before `start_angle`, none of that
  run's torque is, and none of the kick's other rules applies.
- With no `start_angle`, no torque is ignored, and none of the kick's other rules applies.
- If a pull moves a free bolt, and is above `max_drag` at its furthest angle, the rundown keeps that
  drag, even in the kick. The exception is the first `start_angle` of the whole rundown.

**The verdict** (shape.stet, curve.stet, pulls.stet, harm.stet)
- A curve is good exactly when it keeps to every limit in the table above, doesn't go backward, and
  has no `seat_torque` in its first `rehit_angle`. That includes dips before the peak, and the final
  slope.
- That holds for a rundown in any number of pulls: their turning is added up, and drag in any of
  them counts unless it was backed over, or is in the last `seating_angle` of the whole. Barely
  turned runs are pulls too.
- A forward run with no gaps that never seats is Stripped thread exactly when the whole is too long.
- A seated bolt that loses more than `max_fall` and turns on beyond the play never passes, whatever
  it reaches afterward. Nor does one that turns a quarter of `max_rise` past its peak, unless
  `min_final_slope` is 0, or that was just the wrench coasting within its play.
- Samples after the torque has dropped for good change neither a rise's angle nor whether it
  flattens.
- A forward run with no gaps that seats beyond `rehit_angle` is Crossed thread exactly when its
  rundown was short or dragged, and otherwise Stripped thread exactly when its rise fell or
  flattened. Any other fault that it's given is one that it has.

**Bolts and cars** (station.stet, car.stet)
- A bolt gains a pass exactly when it's free, and an ungarbled run on it ends with a good curve. The
  exception is a run that has `seat_torque` both in its kick's last sample and in the next one. That
  fails the bolt, as Tightened twice.
- A run that goes backward leaves its bolt with no pass, and no other run frees a tight bolt.
- Each run that ends or is cut off moves how far its bolt is in by its last angle less its first,
  within 0 and `max_rundown`. The exception is a passed bolt's loosening, which sets that to 0.
- A failed bolt stays failed until a loosening leaves it at 0, and is then just loose. By then, runs
  have turned it back by at least as far as the station had it in.
- A loosening that frees a tight bolt clears its rundown. Loosening a free one moves its rundown by
  the run's last angle less its first, down to zero, and forgets just the drag that it backed over.
  If that run doesn't end behind its start, going beyond `max_rundown` fails the bolt.
- Any run with a forward gap fails a free bolt, even a loosening.
- On a free bolt, a Not seated pull adds to the rundown and leaves the bolt loose. A Barely turned
  one adds to it and leaves the mark alone.
- A passed bolt keeps a total of how far later runs have turned it, whatever their torque, and never
  keeps its pass once that's beyond `rehit_angle`. Within that, a Barely turned run leaves the pass.
  A second hit with no other fault does so exactly when it reached the target, or rose no more than
  `play`.
- Any other run whose curve isn't good fails its bolt.
- A run that ends is named for its curve, with these exceptions:
  - A garbled run is Bad data.
  - A good curve is Already tight on a failed bolt, and Tightened twice on a passed one.
  - A second hit or a Barely turned run that costs a pass only by the rules above is Tightened twice
    or Under torque.
  - A good curve with `seat_torque` on both sides of its kick's end may be Tightened twice, as above.
  - A loosening that fails a free bolt is Stripped thread or Bad data.
- A bolt that a run leaves failed has that run's fault, or the one that it had before.
- No line changes another bolt or another car, apart from dropping old curves. A new car starts with
  nothing, and one that comes back has the bolts, rundowns, second hits and hold that it left with,
  and each bolt is as far in as it was.
- A car that has left is in the unfinished list, once, exactly when it's on hold or short of a pass.
- A car goes on hold in just the cases that NOTES.md lists, which include any unreadable line. No
  later line lifts the hold, or changes its reason.

**Records** (station.stet, figures.stet, record.stet, harm.stet, main.stet)
- A run that ends or is cut off is added once, to the end of the record of the car that it began on,
  with its verdict, its samples and the state that it left its bolt in. No other line adds a run.
- A run in a record never changes, except to lose its curve. That happens only if the car is
  complete, and 500 other cars have arrived since it last did.
- A run that ends has figures exactly when it's forward, isn't Bad data and seats beyond
  `rehit_angle`. They're its whole rundown and its rise, just the limits that it broke, and the least
  angle at which its drag counts.
- Such a curve breaks no limit exactly when, taken by itself and its earlier pulls, it's Good or
  Tightened twice.
- The station lists every car once, and a car that arrives goes to the latest place in that list.
- A car's standing is complete exactly when every bolt has a pass and it isn't on hold, and, if it's
  at the station, the banner says COMPLETE. It's after rework exactly when a run also left a bolt
  failed. `report` exits with 0 only if that car's standing is complete.

**The screen** (app.stet, banner.stet, bolts.stet)
- The banner's headline is COMPLETE, and it's green, exactly when every bolt in the plan has a pass,
  the car isn't on hold, the wrench isn't running, and the last look at the feed reached its end
  with nothing but a comment half written.
- The other headlines follow from the feed, the hold and the bolts, and REWORK names just the loose
  and failed ones. The count is of the current car's passes, out of the plan's bolts.
- The diagram, when it's shown, has each bolt's own mark and name, at the place that the plan holds for it.

## What's only tested

- The proofs about the screen stop at the text and colors that are put on a canvas. The layout,
  whether the diagram fits, how text is shortened, the large digits and whether they fit, the plot
  and its figures, the degrees left to loosen, the rework list, the other three pages and the keys are
  only tested. So is main's loop, which joins the feed to the screen.
- A record's words, on the screen and in the report, including a run's peak and the order of its
  broken limits. Picks, the search, that old curves do get dropped, and that `report` reads to the end.
- Telling a feed that has grown from one that was replaced or cut.
- Reading the plan, which gives each bolt its limits and its place. It's proved to have a bolt and
  no name twice, and the rules between its limits are checked when it's read.
- That the peak, the plot's seat and the trends leave out the kick.
- The name of a fault in a forward run that has a gap, and which name a rise with several faults gets.
- The order of the unfinished list, the trends, and the demo.

src/shift.tests plays random shifts from the file to the screen and the records, against a plain account.
src/backing_off.tests and src/second_hits.tests do the same for small movements of one bolt.
src/backing_out.tests draws runs of every kind on a bolt that has failed.
src/cut_text.tests looks on every page, at random sizes, for a cut number or another car's curve.
src/kick.tests compares pulls that have random kicks with the same pulls that have none.
src/damage.tests covers stretches of a feed with zeros, and checks that no car is complete by mistake.
The proofs are about the lines that are in the file, so they can't show that none went missing. If a
car isn't scanned, its runs go to the car before it. The banner may say COMPLETE until one of them
costs a bolt its pass.
The curves in the tests are made up, and none came from a real wrench. No proof says that the
engineer's limits are the right ones.
