# Every Bolt Properly Tight

A terminal display for an assembly station. It follows a power wrench's torque and angle, finds
where each bolt seats, and compares the rise that follows with the engineer's limits. That catches
crossed threads, stripped threads and second hits, even when the wrench reached its target. It draws
the newest curve, fills in the car's bolt diagram, and shows what needs rework and which shapes are
becoming more common.

## Running it

    stet build
    tmp/main demo
    tmp/main watch examples/plan.json examples/feed.txt

The demo has a pretend wrench, which works by itself until you press one of the keys on its bottom
row. The last command shows a car with B1 passed and B2 crossed. Use a terminal of at least 80 by 24.

| Key | What it does |
|-|-|
| 1, 2, 3 | Shows the station, the trends, or the cars that left unfinished |
| ← → | Shows each bolt's last curve. Esc, or the next run, goes back to the newest |
| ↑ ↓ | Scrolls a list |
| q | Quits |

In the diagram, ✓ has passed, ✗ has failed, ○ is loose and · hasn't been touched. A failed bolt has
to be loosened before it can pass. In the plot, a good rise ends inside the box.

The operator may let go during the rundown and pull again. The pulls on a bolt are added up and
judged as one rundown, but the rise has to come in one pull. A loosening starts the rundown afresh,
so back a bolt all the way out: one that's backed off only a little has too short a rundown
afterward, and shows Crossed thread. A pull that shows Barely turned adds neither its angle nor its
drag.

## The feed

The wrench's controller appends lines to a file, which the display follows and never writes. After
a restart it reads the file again, so nothing is lost.

| Line | Meaning |
|-|-|
| `car WVW-0417` | This car has arrived, and the one before it has left |
| `run B1` | The wrench has started on this bolt |
| `612.5 21.3` | A sample: the angle in degrees, which falls when loosening, and the torque in Nm |
| `end` | The wrench has stopped |

Blank lines, and those that begin with `#`, are skipped.

## The plan

Start from [examples/plan.json](examples/plan.json). It has a diagram, with each bolt drawn as
`[name]`, and each kind of joint's bolts and limits. A car needs every one of those bolts.

| Limit | Meaning | A curve that breaks it is |
|-|-|-|
| `seat_torque` | The bolt seats when the torque first reaches this. The rundown is before that, and the rise after | Not seated |
| `target_torque`, `max_torque` | Where the peak must be | Under torque, Over torque |
| `min_rundown`, `max_rundown` | How far it turns before it seats, over all its pulls | Crossed, Seated late (Stripped if it never seats) |
| `max_drag`, `seating_angle` | The most torque in the rundown, apart from that many degrees at its end | Crossed |
| `min_rise`, `max_rise` | How far it turns after it seats | Too stiff, Too soft |
| `max_fall` | How far the torque may fall while the bolt still turns | Stripped |
| `min_final_slope` | The least Nm per degree in the last quarter of the rise | Stripped |
| `rehit_angle` | A bolt that seats within this angle was already tight | Already tight, Tightened twice |
| `play` | How far the wrench may spring back or coast as it lets go | Loosened, Changed direction |
| `max_step` | The widest angle between two samples | Bad data |

## What's proved

- A bolt gains a pass only when a run on it ends, with no garbled line, and only if that run kept to
  its limits for torque, rundown, drag, rise, falling from the peak, turning back and gaps. The
  rundown and the drag include the earlier pulls that the bolt carries.
- It never gains one if it has passed or failed since it was last loosened, or if the curve shows
  that it was tight from the start.
- When a pull ends and its bolt is still free, its turning and drag are added to what the bolt
  carries. The exceptions are a loosening, which clears that, and a run that barely turned, which
  leaves it as it was.
- When a run that went backward ends, that bolt has no pass. That's one that turned back by more than
  the wrench's play, or with force (NOTES.md has the exact rule). The end of any other run leaves a
  tight bolt tight.
- Recording a run changes no other bolt of the car, and a car that's new starts with no passes and
  carries nothing.
- The status is complete exactly when every bolt in the plan has a pass, the car isn't on hold, the
  wrench isn't running, and the last look at the feed reached its end.

## What's only tested

That good curves do pass, in one pull or several, which name a fault gets, the final slope, dips
before the peak, and that a harmless second hit keeps its pass. So are reading the plan and the feed,
gathering a run's samples, when a car is put on hold, cars that leave and come back, the trends, the
demo and all of the drawing. The curves in the tests are made up, and none came from a real wrench.
