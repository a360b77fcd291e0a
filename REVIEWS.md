# Reviews

## 2027-01-09, at bc79061

One small bug, on the screen. No verdict was found that breaks NOTES.md's exact rules, but some of
those rules let a bad bolt pass, and they're listed for the owner below.

I ran the built program, with `report` and in a real terminal. I tried the ticket's eight cases, odd
values of `start_angle`, and the kick together with second hits, nudges, coasting and backing off.
I tried odd numbers, ids and diagrams, and a feed that was missing, cut, doubled, rotated, edited,
relinked or a pipe. I searched and opened records while their cars changed, resized from 1 by 1 to
250 by 70, and drew 700 random runs with extreme values. The largest feeds had 10,000 full cars, a
run of 3 million samples and a line of 200 MB. Nothing panicked.

Below, pairs are (angle, torque), with a sample at each pair and at each whole degree between them.
Runs are on B1 of the example plan. "Kick T" and "Home N" are as in TICKET.md.

### Bug

**The limits under a record's plot are cut in the middle of a number.**
- Input: `watch` at 80 by 24, with the example plan and this feed. Press 4, and then Enter.

      car V1
      run A1
      0 0
      end

  Any run on A1 to A4 does it, including a Good one.
- Right answer: the whole of `Needs 90-104 Nm after a rise of 60-110°`, or else whole words and an
  ellipsis. NOTES.md says that text under the plot is cut between words.
- What it did: `Needs 90-104 Nm after a rise of 60-11…`, which shows 110° as 11.

### For the owner to decide

The first five need a `start_angle`, which is 5 unless it says otherwise. Without one, each of
the first four fails the bolt.

1. **Should short runs under the target be able to turn a passed bolt without limit?** On a complete
   car, run (0, 0) (1, 44) (2, 44) (2.5, 0) (4.5, 0) fifty times. That's 100° at up to 44 Nm, but each
   is `✓B1 Barely turned`, and the car stays Complete. With a `start_angle` of 15, fifty of (0, 0)
   (1, 44) (11, 44) (12, 0) (14, 0) do the same over 550°. A thread that has begun to strip turns
   below the target like this. It follows "The kick" in NOTES.md, but not rule 9 as that's worded,
   and the open questions don't mention it.
2. **Should a kick have a greatest torque?** On a passed bolt, (0, 0) (4, 200) (4, 0) is
   `✓B1 Barely turned`, though `max_torque` is 52. So is (0, 0) (1, 48) (4, 3) (14, 3), which looks
   like a thread that let go. The car stays Complete. Kick 200, Home 990 is Good. No record gives
   that torque, and only the plot shows it.
3. **Should 0.01° of coasting hide a nudge's drag?** Run (0, 0) (1, 30) (4, 30) (4.01, 0) 230 times,
   and then (0, 0) (10, 1), Home 60. It's `✓B1 Good, peak 48.00 Nm, rundown 982.30, rise 60.00`, though
   most of that rundown took 30 Nm, and `max_drag` is 4. Rule 10 doesn't list this exception.
4. **Should a second hit that's over before `start_angle` be reported?** On an untouched bolt,
   (0, 0) (4, 48) (4, 0) is `·B1 Barely turned`. Nothing goes for rework, and after twelve such hits
   on two cars, the trends said "No faults". With a `start_angle` of 15, even a hit of 6° goes
   unnamed. NOTES.md still says that a second hit on a bolt with no pass fails it, and that one
   under the wrong bolt's name is caught.
5. **Should a mere kick send a sound bolt for rework?** Four runs of Kick 9 on a passed bolt are
   Tightened twice. Kick 9, (600, 1), then a tap of (0, 0) (2, 9), and then Kick 9, Home 390 is
   Crossed thread, with `max_drag at 601.00`. So it is with Kick 9, (10, 1) (7, 0) in place of the tap.
   The ticket says that a forward run's kick neither seats nor drags.
6. **Should a whole good curve on a passed bolt put the car on hold?** It suggests a missed scan.
   Complete V1, leave out `car V2`, and tighten just A1 and A2. Both are Already tight, and the
   banner is a green COMPLETE for V1, in front of a car with six bolts to go. A scan that's joined to
   a half-written comment also leaves V1 Complete.
7. **Should "most on" go by the recent tightenings?** With 8 crossed threads on B1 in the earlier
   hundred, and 7 each on B2, B3 and B4 in the last hundred, the screen says
   `Rising: Crossed thread 8→21 (most on B1)`. B1 has had none of the 21.
8. **Should the rework list go back to its top for a new car?** With 96 bolts, press ↓ eight times,
   and let a new car fail C1 to C7. The list shows only "To do". The banner and the diagram are right.
9. **Should a feed be allowed to begin with a byte-order mark?** Some Windows programs write one. If
   the first line is `car V1`, the banner says NO CAR, and V1 gets no record.

These limits are in README.md already, and each still lets a bad car show as complete:
- 250 nudges of (0, 0) (2, 1) (0, 0) make a rundown of 60° pass as one of 560°.
- After (0, 0) (300, 1), the drag in (0, 0) (-320, -1) (-315, 7) (-301, 7) is forgotten.
- A complete car that comes back with a garbled scan, and is loosened, stays Complete.
- After zeros are written over an earlier part of the feed, `watch` says COMPLETE while `report`
  says On hold.

Cars that come back are slow in very large numbers. Scanning 10,000 unfinished cars twice loads in
1 second, and 50,000 in 45. I didn't count that, since a feed is meant to last for a shift.
