# Reviews

## 2027-01-09, at bc79061

One small bug, on the screen. No verdict was found that breaks NOTES.md's exact rules, but some of
those rules let a bad bolt pass, and they're listed for the owner below.

I ran the built program, with `report` and in a real terminal. I tried the ticket's eight cases, odd
values of `start_angle`, and the kick together with second hits, nudges, coasting and backing off.
I tried odd numbers, ids and diagrams, and a feed that was missing, cut, doubled, rotated, edited,
relinked or a pipe. I searched and opened records while their cars changed, resized from 1 by 1 to
250 by 70, and drew 700 random runs with extreme values. The largest feeds had 10,000 full cars, a
run of 3 million samples and a line of 200 MB. Nothing panicked.

Below, pairs are (angle, torque), with a sample at each pair and at each whole degree between them.
Runs are on B1 of the example plan. "Kick T" and "Home N" are as in TICKET.md.

### Bug

**The limits under a record's plot are cut in the middle of a number.**
- Input: `watch` at 80 by 24, with the example plan and this feed. Press 4, and then Enter.

      car V1
      run A1
      0 0
      end

  Any run on A1 to A4 does it, including a Good one.
- Right answer: the whole of `Needs 90-104 Nm after a rise of 60-110°`, or else whole words and an
  ellipsis. NOTES.md says that text under the plot is cut between words.
- What it did: `Needs 90-104 Nm after a rise of 60-11…`, which shows 110° as 11.

### For the owner to decide

The first five need a `start_angle`, which is 5 unless it says otherwise. Without one, each of
the first four fails the bolt.

1. **Should short runs under the target be able to turn a passed bolt without limit?** On a complete
   car, run (0, 0) (1, 44) (2, 44) (2.5, 0) (4.5, 0) fifty times. That's 100° at up to 44 Nm, but each
   is `✓B1 Barely turned`, and the car stays Complete. With a `start_angle` of 15, fifty of (0, 0)
   (1, 44) (11, 44) (12, 0) (14, 0) do the same over 550°. A thread that has begun to strip turns
   below the target like this. It follows "The kick" in NOTES.md, but not rule 9 as that's worded,
   and the open questions don't mention it.
2. **Should a kick have a greatest torque?** On a passed bolt, (0, 0) (4, 200) (4, 0) is
   `✓B1 Barely turned`, though `max_torque` is 52. So is (0, 0) (1, 48) (4, 3) (14, 3), which looks
   like a thread that let go. The car stays Complete. Kick 200, Home 990 is Good. No record gives
   that torque, and only the plot shows it.
3. **Should 0.01° of coasting hide a nudge's drag?** Run (0, 0) (1, 30) (4, 30) (4.01, 0) 230 times,
   and then (0, 0) (10, 1), Home 60. It's `✓B1 Good, peak 48.00 Nm, rundown 982.30, rise 60.00`, though
   most of that rundown took 30 Nm, and `max_drag` is 4. Rule 10 doesn't list this exception.
4. **Should a second hit that's over before `start_angle` be reported?** On an untouched bolt,
   (0, 0) (4, 48) (4, 0) is `·B1 Barely turned`. Nothing goes for rework, and after twelve such hits
   on two cars, the trends said "No faults". With a `start_angle` of 15, even a hit of 6° goes
   unnamed. NOTES.md still says that a second hit on a bolt with no pass fails it, and that one
   under the wrong bolt's name is caught.
5. **Should a mere kick send a sound bolt for rework?** Four runs of Kick 9 on a passed bolt are
   Tightened twice. Kick 9, (600, 1), then a tap of (0, 0) (2, 9), and then Kick 9, Home 390 is
   Crossed thread, with `max_drag at 601.00`. So it is with Kick 9, (10, 1) (7, 0) in place of the tap.
   The ticket says that a forward run's kick neither seats nor drags.
6. **Should a whole good curve on a passed bolt put the car on hold?** It suggests a missed scan.
   Complete V1, leave out `car V2`, and tighten just A1 and A2. Both are Already tight, and the
   banner is a green COMPLETE for V1, in front of a car with six bolts to go. A scan that's joined to
   a half-written comment also leaves V1 Complete.
7. **Should "most on" go by the recent tightenings?** With 8 crossed threads on B1 in the earlier
   hundred, and 7 each on B2, B3 and B4 in the last hundred, the screen says
   `Rising: Crossed thread 8→21 (most on B1)`. B1 has had none of the 21.
8. **Should the rework list go back to its top for a new car?** With 96 bolts, press ↓ eight times,
   and let a new car fail C1 to C7. The list shows only "To do". The banner and the diagram are right.
9. **Should a feed be allowed to begin with a byte-order mark?** Some Windows programs write one. If
   the first line is `car V1`, the banner says NO CAR, and V1 gets no record.

These limits are in README.md already, and each still lets a bad car show as complete:
- 250 nudges of (0, 0) (2, 1) (0, 0) make a rundown of 60° pass as one of 560°.
- After (0, 0) (300, 1), the drag in (0, 0) (-320, -1) (-315, 7) (-301, 7) is forgotten.
- A complete car that comes back with a garbled scan, and is loosened, stays Complete.
- After zeros are written over an earlier part of the feed, `watch` says COMPLETE while `report`
  says On hold.

Cars that come back are slow in very large numbers. Scanning 10,000 unfinished cars twice loads in
1 second, and 50,000 in 45. I didn't count that, since a feed is meant to last for a shift.

## 2027-01-09, at 36253e3

Two bugs, each of which lets a bad bolt pass and its car show as complete. Both need a loosening,
and neither needs a `start_angle`. The clipped figure in the review above is still there.

I looked where that review didn't. I tried loosening failed bolts, gaps and high torque inside
backward runs, and odd plans and line endings. In a real terminal, I tried the trends, the demo,
long names, signals, and the edge of dropping old curves. I made 9,000 random key presses, resizes
and changes to the feed, and loaded 500,000 runs on one car and a plan of 2,000 bolts. Nothing
panicked or was slow. On 30,000 random runs, `report` printed just what it did before the ticket
(b00c00d), with `start_angle` left out or 0.

Pairs and "Home N" are as above, and a semicolon separates runs. They're on B1 of the example plan,
on a car whose other seven bolts have passed.

### Bugs

**1. A crossed or stripped bolt passes after it's backed off by 3°.**
- Input: (0, 0) (100, 1) (110, 9) (200, 9), which is Crossed thread; then (0, 0) (-3, -1); then
  (0, 0) (10, 1), Home 793. The bolt binds early, and is eased back and driven on.
- Right answer: no pass. README.md says that a failed bolt "that's backed off only a little has too
  short a rundown afterward, and shows Crossed thread", and rule 1 says that a crossed thread doesn't
  pass. With 7 Nm in place of 9, the last run is Crossed thread, so it's the worse bolt that passes.
- What it did: `✓B1 Good, peak 48.00 Nm, rundown 793.00, rise 60.00`. The banner says COMPLETE, and
  `report` says `V1 Complete after rework 8/8` and exits with 0.
- So it is with (0, 0) (10, 1) (1450, 1), which is Stripped thread; the same 3° back; and (0, 0)
  (10, 1), Home 990. That's Good after 2,437°, though `max_rundown` is 1,440. With 1440 in place of
  1450, it's Seated late.
- This does follow NOTES.md's line that loosening a failed bolt starts its rundown afresh. But
  README.md tells the operator that a short back-off is caught, and here it isn't.

**2. A gap of 299° in a backing-off run hides drag, and the bolt passes.**
- Input: (0, 0) (600, 1); then (0, 0) (-300, -1) (-290, 7) (-10, 7) (-1, 1), with every sample
  between (-300, -1) and (-1, 1) lost; then (0, 0) (10, 1), Home 390.
- Right answer: Bad data, and no pass. Rule 6 says that lost data never earns a pass, and rule 10
  that backing off never hides drag that wasn't backed over. The step is forward, and `max_step` is
  10, so the loss can be seen. With the samples kept, it's Crossed thread, with `max_drag at 307.00`.
  If the run ends at 0 in place of -1, it's Bad data.
- What it did: `○B1 Loosened`, and then `✓B1 Good, peak 48.00 Nm, rundown 989.00, rise 60.00`.
  `report` says `V1 Complete 8/8` and exits with 0.

### For the owner to decide

1. **Should a passed bolt that spins freely keep its pass?** On a complete car, a hundred runs of
   (0, 0) (15, 1) are each `✓B1 Barely turned`, and the car stays Complete after 1,500° at 1 Nm. So it
   does after 300 runs of (0, 0) (-2, -7), which go 600° backward. NOTES.md allows both, but a tight
   bolt can't turn like that, and a snapped one can.
2. **Should springing back hide a hit that's far over `max_torque`?** (0, 0) (10, 200) (7, 0) is
   `○B1 Loosened`, with no peak. If a passed bolt gets that, and is then loosened and tightened, its
   car is plain Complete, and the trends say "No faults". Nor does it fail a loose bolt: (0, 0)
   (600, 1); that hit; and (0, 0) (16, 8) (76, 48) is Good. Springing back to 8 in place of 7 is
   Tightened twice.
3. **Should one sample be enough to reach the target?** (0, 0) (10, 1) (960, 1) (990, 8) (1049, 20)
   (1050, 48) (1050, 20) is Good, though only one sample is above 20 Nm. A sensor's spike could pass
   a weak joint.
4. **Should a forced second hit be called Crossed thread?** With a `start_angle` of 15, take (0, 0)
   and then 48 Nm at every second degree up to 30, on a passed bolt. It's Crossed thread, with
   `rundown 16.00`, where it's Tightened twice with no `start_angle`. The bolt fails either way.
5. **Should a run with no samples replace a bolt's fault?** After Stripped thread, `run B1` and `end`
   change the rework list to `B1 Bad data`, which no longer says that the thread is damaged.
6. **Should the plot always say when its curve is from the car before?** At 80 by 24, a diagram 52
   wide, or a joint named `M10x1.25 steering rack clamp to subframe`, cuts "before this car" off the
   title. The last car's Good then stands under the new car's id. That diagram also cuts a peak of
   48 Nm to `Rise too soft, peak 4…`.
7. **Should the plot's scale show fractions for small joints?** With a `seat_torque` of 0.4 and a
   `target_torque` of 1.4, it reads 0, 0 and 1.
