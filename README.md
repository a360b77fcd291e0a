# Every Bolt Properly Tight

This is a terminal display for an assembly station in a car plant. A power wrench can reach its
target torque even when a joint is bad, so this program looks at the whole curve of torque against
angle, and compares it with an engineer's limits. That catches crossed threads, stripped threads and
bolts that are tightened twice. The screen draws the newest curve, fills in the car's bolt diagram,
and shows what needs rework and which faults are becoming more common. The program also keeps a
record of every car, to read on the screen or to print.

## Running it

The program reads two files. The *plan* lists a car's bolts and their limits, and the *feed* is the
file that the wrench's controller writes to. Build the program, and watch the example feed in a
terminal of at least 80 by 24:

    stet build
    tmp/main watch examples/plan.json examples/feed.txt

The banner says REWORK, because bolt B2 has a crossed thread, though B1 has passed. In the diagram,
✓ has passed, ✗ has failed, ○ is loose and · hasn't been touched. In the plot, a good curve ends
inside the box. Lines that are added to the feed show at once, and the banner says COMPLETE when
every bolt has passed.

| Key | What it does |
|-|-|
| 1, 2, 3, 4 | Shows the station, the trends, the cars that left unfinished, or every car |
| ← → | Shows each bolt's last curve, even from an earlier visit. Esc, or the next run, goes back to the newest |
| ↑ ↓ | Picks a car or a run, or scrolls a list |
| Enter | Opens the record of the car that's picked. Esc goes back to the list |
| / | On page 4, narrows the list to the ids that contain what you type, in either case. Esc ends that |
| q | Quits |

You can print the same car's record, which needs no terminal:

    $ tmp/main report examples/plan.json examples/feed.txt WVW-0417
    WVW-0417 Unfinished 1/8
    ·A1 ·A2 ·A3 ·A4 ✓B1 ✗B2 ·B3 ·B4
    ✓B1 Good, peak 48.00 Nm, rundown 590.00, rise 60.00
    ✓B1 Already tight, peak 48.00 Nm
    ✗B2 Crossed thread, peak 47.00 Nm, rundown 150.00, rise 190.00, breaks min_rundown max_drag at 110.00 max_rise

To see a whole line at work, run `tmp/main demo`. It has a pretend wrench, which works by itself
until you press one of the keys on its bottom row.

## How a bolt is judged

A *run* is all that the wrench does from when it starts until it stops. In a good tightening, the
bolt first turns freely, which is the *rundown*. It *seats* when its head meets the part, and the
torque then climbs to the target, which is the *rise*. A bolt passes only if its rundown and its
rise keep to the plan's limits. It's *tight* while it's marked as passed or failed, and *free*
otherwise.

**Pulls.** The operator may let go during the rundown and pull again. The *pulls* on a bolt are
added up and judged as one rundown, even those that show Barely turned, but the rise has to come in
one pull. Backing off a free bolt takes that angle off its rundown, and forgets only the *drag*, or
excess torque, that it backs over.

**Second hits.** A *second hit* is a forward run on a bolt that's already tight, and it never earns
a pass. Forward runs on a passed bolt add up, whatever their torque, and fail it as Tightened twice
once they go beyond the plan's `rehit_angle`.

**Rework.** A failed bolt has to be backed all the way out before it can pass, and the rework list
says how many degrees are left. Every run adds its last angle less its first to the bolt's *depth*,
which stays between 0 and `max_rundown`. The bolt stays failed until a loosening leaves that at 0,
and then its rundown starts afresh. Any loosening frees a passed bolt, and the station takes it to
be all the way out. So do back it out, or its next rundown will be too short.

**The kick.** The motor *kicks* as the wrench starts. If a joint has a `start_angle`, each forward
run's torque is ignored until it has first turned that far, though the plot still draws it. A run
that stops sooner is Barely turned, and has no peak. But a run that reaches `target_torque` before
`start_angle` has no kick, and all its torque counts.

[NOTES.md](NOTES.md) has the rules that must always hold, and the finer ones.

## The plan

Start from [examples/plan.json](examples/plan.json). It has a diagram, with each bolt drawn as
`[name]`, and each kind of joint's bolts and limits. A car needs every one of those bolts.

| Limit | Meaning | A curve that breaks it is |
|-|-|-|
| `seat_torque` | The bolt seats when the torque first reaches this. The rundown is before that, and the rise after | Not seated |
| `target_torque`, `max_torque` | Where the peak must be | Under torque, Over torque |
| `min_rundown`, `max_rundown` | How far it turns before it seats, over all its pulls | Crossed, Seated late (Stripped if it never seats) |
| `max_drag`, `seating_angle` | The most torque in the rundown, apart from that many degrees at its end | Crossed |
| `min_rise`, `max_rise` | How far it turns after it seats, apart from coasting once the torque has dropped by more than `max_fall` | Too stiff, Too soft |
| `max_fall` | How far the torque may fall while the bolt still turns | Stripped |
| `min_final_slope` | The least Nm per degree in the last quarter of the rise | Stripped |
| `rehit_angle` | A bolt that seats within this angle was already tight. It's also how far forward runs may turn a passed bolt, in all | Already tight, Tightened twice |
| `play` | How far the wrench may spring back or coast as it lets go | Loosened, Changed direction |
| `max_step` | The widest angle between two samples | Bad data |
| `start_angle` | Until a forward run has first turned this far, its torque is the motor's kick, and isn't the seat, drag or the peak, unless it reaches `target_torque`. It may be from 0 to `rehit_angle`, and is 0 if it's left out | |

A diagram that's larger than the example's 26 by 6 takes its room from the plot and the rework list.
If it doesn't fit, a notice takes its place, and gives the terminal size that it needs.

## The feed

The wrench's controller appends lines to a file, which the display follows and never writes. After
a restart it reads the file again, so nothing is lost.

| Line | Meaning |
|-|-|
| `car WVW-0417` | This car has arrived, and the one before it has left |
| `run B1` | The wrench has started on this bolt |
| `612.5 21.3` | A sample: the angle in degrees, which falls when loosening, and the torque in Nm |
| `end` | The wrench has stopped |

Blank lines, and those that begin with `#`, are skipped. Every line needs its line break. A line
that can't be read puts the car on hold, and so does a zero byte, even in a comment.

## A car's record

A record has the car's standing, its count of passes, any hold's reason, each bolt's mark, and every
ended run of all its visits, oldest first. On the screen, the picked run's curve is drawn beside it,
and ← → scroll the lines above the runs if there are more than five.

The standing is On hold, Unfinished or Complete, or Complete after rework if a bolt ever failed.
Each run has the mark that it left its bolt with. A forward run that isn't Bad data, and seats
beyond `rehit_angle`, also has its whole rundown, its rise and every limit that it broke. `max_drag`
comes with the least angle in the whole rundown at which its drag counts.

`report` exits with 0 for a complete car and 1 for any other, or with 2 for an unknown car, a bad
plan or a feed that can't be read. The id has to be exact, and one such as `-h` needs `--` before
it.

Records come from the feed, so they last as long as it does. A complete car's curves are dropped
once 500 other cars have arrived, and its record then says so. Other cars keep theirs, at 16 bytes a
sample. With about 8,000 samples a car, 10,000 cars load in about 7 seconds, and take 100 MB if
they're complete, or 1.4 GB if none is.

## Known limits

Small movements have two limits, and either could let a bad bolt pass:
- Movement within `play` is taken for the wrench's slack. A run of 2° that springs all the way back
  adds 2°, and one that only goes back 2° takes nothing off, so many of them can hide a
  short rundown.
- A bolt that's backed off to zero forgets all its drag, even that run's own. So if one run goes
  back past zero, and drags forward again to just short of it, that drag is lost.

Two limits concern high torque:
- A hit that springs back more than `play` can be just Loosened, however high its torque.
- One sample is enough to reach `target_torque`, so a sensor's spike could pass a weak joint.

The kick has three limits that could let a bad bolt pass, so keep `start_angle` as small as the
wrench allows:
- A fault that's gone by `start_angle` can't be told from a kick.
- A second hit that stays under `target_torque`, and is over before `start_angle`, is taken for
  Barely turned. So it doesn't fail a bolt that has no pass. On a passed bolt it counts toward
  `rehit_angle`.
- A pull that stops before `start_angle` has its drag counted only if that lasts to its furthest
  angle. So many such pulls that each coast a little can drive a dragging bolt home.

The station has only the feed to go by, which has these limits:
- Lines aren't numbered, so whole lines that vanish can't be detected, and may hide a loosening or a
  scan. So may a line that's joined to a half-written comment.
- A car that comes back isn't held for what happened while it was away. If its return scan is
  garbled, it's the other car that is held, and work on this one goes unseen until it's scanned.
- The feed mustn't be edited, or replaced with a car at the station. An edit can go unseen until a
  restart, and a new feed forgets every car's hold, faults, drag and second hits.
- If a car isn't scanned, its runs go to the car before it. The banner may say COMPLETE until the
  first bolt is tightened again, which shows Tightened twice on that earlier car.
- A byte-order mark makes the feed's first line unreadable.
- A feed loads slowly if tens of thousands of unfinished cars come back in it.

## What's proved, and what's only tested

The station's decisions are proved for every feed: which bolts pass, which cars are complete or on
hold, and what goes into each record. So are the banner's headline and the diagram's marks. The rest
of the screen, the wording of a record, the trends and the reading of the plan are only tested. The
curves in the tests are made up, and no proof says that the engineer's limits are the right ones, or
that no line went missing from the feed.

`stet prove --thorough` checks the proofs, and `stet test --thorough --scripts` runs the tests.

### Proved

The three rules in [SPEC.md](SPEC.md) are each a claim in src/station.stet, marked with that name:
1. Tightening a tight bolt never advances the count, and a run that goes backward leaves its bolt
   with no pass.
2. Reaching the target is never enough. A bolt gains a pass only if it was free, and an ungarbled
   run on it ends with a curve that keeps to every limit.
3. A car is complete exactly when every bolt in the plan has a pass, it isn't on hold, and the
   wrench isn't running.

These are proved too. They take a kick's torque as zero, so they don't rule out the known limits
above.
- **The feed.** While the file only grows, the station gets each whole line once and in order, even
  if reads fail. Each line is read as what its words say, and a run has just its own samples.
- **The curve.** A curve is good exactly when it keeps to every limit, doesn't go backward, and has
  no `seat_torque` in its first `rehit_angle`. That holds for a rundown in any number of pulls. A
  seated bolt that loses more than `max_fall`, and turns on beyond `play`, never passes, and
  coasting never counts as rise. A tightening with several faults is named for its thread first.
- **The kick.** Torque is never ignored once the wrench has turned `start_angle`, in a run that goes
  backward, or if it reaches `target_torque`.
- **Bolts.** Each run changes its bolt's mark, rundown, second hits and depth just as this page and
  NOTES.md say. A failed bolt stays failed until it's backed all the way out, and no bolt keeps its
  pass once later runs have turned it beyond `rehit_angle`.
- **Cars.** No line changes another bolt or another car, apart from dropping old curves. A car goes
  on hold in just the cases that NOTES.md lists, and stays so. One that has left is in the
  unfinished list exactly when it's on hold or short of a pass.
- **Records.** Each run is added once to the record of the car that it began on, with its verdict,
  its figures and just the limits that it broke. It never changes, except that an old and complete
  car's runs may lose their curves. `report` exits with 0 only for a complete car.
- **The screen.** The banner is green, and says COMPLETE, exactly when the car is complete and the
  feed has been read to its end. REWORK names just the loose and failed bolts, the count is of the
  car's passes, and the diagram has each bolt's own mark in its place.

### Only tested

- The proofs about the screen stop at the text and colors that are put on a canvas. The layout, how
  text is shortened, the large digits, the plot and which curve it shows, the rework list, the other
  three pages and the keys are only tested. So is main's loop, which joins the feed to the screen.
- A record's words are only tested, including a run's peak and the order of its broken limits. So
  are that old curves do get dropped, and that `report` reads the feed to its end.
- Telling a feed that has grown from one that was replaced or cut is only tested.
- Reading the plan, which gives each bolt its limits and its place, is only tested. The rules
  between its limits are checked when it's read.
- The name of a fault is only tested where a forward run has samples too far apart, or a rise has
  several faults. So is whether a new fault replaces a failed bolt's old one.
- The trends, the order of the unfinished list and the demo are only tested, as is leaving the kick
  out of the peak, the plot's seat and the trends.

Besides their fixed cases, the tests play random shifts and runs against plain accounts of the
rules, damage the feed, and draw every page at random sizes. test/large_feeds.py runs the built
program on very large feeds.
