# Notes

## Open questions
There are none.

## Rules that must always hold
1. Reaching the target torque is never enough. A bolt passes only if it ran down freely, seated, and
   then rose within the engineer's limits, so a crossed or stripped thread doesn't pass.
2. Tightening a bolt that's already tight never advances the count.
3. Loosening a bolt withdraws its pass.
4. A car is complete only when every bolt in the plan has a pass, each counted once. No list, record
   or report calls it complete unless the station does.
5. Work on one bolt never changes another bolt or another car, or counts for one.
6. Lost or garbled data never earns a pass, and the screen doesn't say that a car is complete while
   the station can't tell.
7. Letting go of the trigger, barely turning a bolt or backing it off never hides drag that wasn't
   backed over, or a rundown that's too short or too long. The only exceptions are the limits on
   small movements and on the kick, in README.md.
8. Coasting after the torque has dropped never counts as rise.
9. No bolt keeps its pass once forward runs have turned it more than `rehit_angle` in all.
10. A car's record has every run made on that car, once, in order and as it was judged then, and
    none from another car.
11. A failed bolt never passes until it has been backed all the way out.
12. Torque that reaches `target_torque` is never ignored as a kick.

## Other rules
These add to README.md, which explains their terms.

### A run's direction and its rise
- A run goes backward exactly when it turns back by more than `play` from an angle that it had
  reached, or has a reverse torque of `seat_torque`, or ends behind its start and has `seat_torque`
  in either direction somewhere behind its start. It's Loosened, unless it went forward by more than
  `rehit_angle` too, which is Changed direction and fails the bolt. It's drawn as backward only if
  it ends behind its start.
- A rise ends with the last sample whose torque is no more than `max_fall` below the peak. Later
  samples don't count toward its angle, its final slope, its figure under the plot or the trends.
  Nor does earlier coasting, at more than `max_fall` below the highest torque so far, if the wrench
  springs back and takes hold again. They count for all else, so letting go more than `play` past
  the peak is Stripped thread.
- The last quarter of a rise begins when the wrench first gets there, though it may spring back out
  of it. Its slope is from the highest torque before then, to the peak.

### Pulls
- A forward run that never seats is Barely turned if it turns no further than `rehit_angle`, and
  otherwise Not seated. It's Stripped thread instead if the whole rundown is now beyond
  `max_rundown`.
- On a free bolt, either adds its furthest angle less its first to the rundown. Not seated marks the
  bolt as loose, and Barely turned leaves its mark as it was. Not seated fails a bolt that had a
  pass.
- Only the last `seating_angle` of the whole rundown is spared from `max_drag`.
- A pull that seats within `rehit_angle` of its own start is a second hit. One that seats beyond it,
  and slips back inside it with `seat_torque`, is Tightened twice where it would have been Good.
- The rundown figure under the plot is the whole, but earlier pulls aren't drawn.

### Loosening a free bolt
- A Loosened run takes its first angle less its last off the rundown, down to zero. Drag at or
  beyond the new end is forgotten, and earlier drag is kept, including the run's own if it came
  forward again.
- One that doesn't end behind its start adds its drag instead, and its last angle less its first, so
  that rocking a bolt can't make up for a short rundown. Its furthest angle is what's shown under
  its plot, and makes it Stripped thread beyond `max_rundown`.
- One that has a forward step wider than `max_step` is Bad data, wherever it ends, since nobody saw
  that drag.

### Second hits and failed bolts
- The wrench's controller names the bolt, as one with a position arm does. A second hit is still
  caught from the curve if that name is wrong, but it's the named bolt that is sent for rework.
- A second hit on a bolt that has no pass fails it, since nobody saw how it was tightened.
- Each forward run on a passed bolt adds its furthest angle less its first to the total that's held
  to `rehit_angle`. The total lasts until the bolt is loosened.
- Within that total, a second hit still costs a bolt its pass if it goes past `max_torque` or shows
  a fault. It's Under torque if its rise is longer than `play` and it never reaches `target_torque`.
- A good curve on a failed bolt is Already tight. A failed bolt keeps its fault after a run that's
  Already tight, Tightened twice, Barely turned or Not seated, and any other fault replaces it.
- A Bad data run moves how far its bolt is in, like any other.
- A loosening that leaves a failed bolt partway in is called Loosened, and the line under that name
  says how many degrees are left. The rework list leaves that figure out for a bolt that isn't in at
  all.
- The demo's loosening backs a bolt all the way out.

### The kick
- A kick's angle counts for every rule. Whether a run goes backward, or has a gap, depends on all
  its samples, and one that goes backward has no kick.
- A run that's all kick, and is still above `max_drag` at the furthest angle that it turns to,
  hasn't settled. Its torque counts as drag, apart from the first `start_angle` of the whole
  rundown. So a tap of the trigger can send a sound bolt for rework.
- A last pull that has `seat_torque` both at the end of its kick and in the next sample is Tightened
  twice where it would have been Good.

### Cars and holds
- A supervisor can't overrule the station. No key passes a bolt or clears a hold.
- The car is put on hold by any unreadable line, a sample or an `end` outside a run, an unknown
  bolt, or a run that never ends. A hold stays with that car for good. A run that never ends, or has
  an unreadable line inside it, also fails its bolt as Bad data.
- Runs before the first car are drawn and go into the trends, but count for no car, and carry
  nothing from pull to pull.
- Scanning the current car again does nothing. A car that comes back carries on as it left, with
  each bolt's rundown, second hits and depth. Work on other bolts in between loses nothing either.

### The feed and the plan
- The station reads only its own text feed. A plant's wrench needs an adapter that appends to it.
- A silent controller raises no alarm. The feed has no heartbeat, so a dead controller looks like a
  quiet line, and the screen keeps showing the last car under its own id.
- If the feed is replaced or cut, the station forgets everything and reads the new file, so rotate
  it between shifts. A feed that's missing is waited for. It has to be a file, and not a pipe.
- A feed that's rewritten in place is noticed only if it's shorter than what was read, or the last
  4,096 bytes that were read have changed.
- A line counts once its line break is written. While the feed ends partway through one that isn't
  blank or a comment, a car that would be COMPLETE shows CATCHING UP.
- Samples are rounded to hundredths. One beyond a million Nm or 100 million degrees is unreadable.
- The plan is read once, at the start. After a restart with a new plan, the whole feed is judged by
  the new limits.

### Records
- A run joins its car's record when it ends or is cut off, so one that's under way isn't there yet.
  One that's cut off belongs to the car that it began on.
- Loosening a good bolt and tightening it again isn't rework.
- The car at the station is Unfinished, even with every pass, unless it's on hold or the banner says
  COMPLETE. Any other car stands as it left, so one that left complete stays Complete while the feed
  is lost or being caught up with.
- A whole curve on a bolt that was already tight has figures too.
- A car arrives anew each time that it comes back, so the 500 cars after which its curves are
  dropped count from then. Dropped curves stay dropped if it comes back, and its later curves are
  kept.

### The screen
- No page cuts a number partway. A line or a title that doesn't fit is cut between words, and ends
  in an ellipsis. A first word that's too long is split, but not in a number. In text that wraps, a
  word that's wider than a whole row runs on to the next.
- Wherever the Station page draws a curve from before this car, or from an earlier visit, it says
  so. That's at the end of the plot's title, or on the row below if the title doesn't fit.
- The diagram fits if it leaves the plot's panel 24 columns and the rework list a row, so at 80 by
  24 it may be 52 by 12. Otherwise none of it is drawn. The size that the notice gives is the least
  that would do, but never under 80 by 24.
- Trends compare the last 100 tightenings with the 100 before, or half with half until there are
  200. A shape is rising if its count grew by at least twice the square root of the two counts' sum,
  as from 0 to 4 or from 1 to 7. Good rises in the outer tenth of their allowed angles are tracked
  too.
- The trends count each pull under the name that it got, and leave out Barely turned and Loosened.
- A list's pick starts on its first car, once any backlog has been read, and stays with that car.
  It's kept in view, so the latest cars can scroll off the top of a list that's left alone. If the
  car leaves the Unfinished page, a row says so, and Enter still opens it. A search that leaves it
  out moves the pick to the first match.
- A page's key starts that page afresh, with no search and no open record. Replacing the feed closes
  the record and forgets the pick, but a search goes on.
- The display's exit code is 2 for a bad command line or plan, 1 with no terminal, and 130 after
  Ctrl-C. `report` also exits with 2 if it can't read all of the feed, or can't write the record.
