# Notes

## Open questions
There are none.

## Rules that must always hold
1. Reaching the target torque is never enough. A bolt passes only if it ran down freely, seated, and
   then rose within the engineer's limits, so a crossed or stripped thread doesn't pass.
2. Tightening a bolt that's already tight never advances the count.
3. Loosening a bolt withdraws its pass.
4. A car is complete only when every bolt in the plan has a pass, each counted once.
5. Work on one bolt never changes another bolt or another car, or counts for one.
6. Lost or garbled data never earns a pass, and the screen doesn't say that a car is complete while
   the station can't tell.
7. Letting go of the trigger never earns a pass for a bolt that dragged, or ran down too little or
   too far, over its whole rundown. The limit is drag that's gone by `start_angle`, or before a
   nudge stops, which can't be told from a kick.
8. Coasting after the torque has dropped never counts as rise.
9. No bolt keeps its pass once forward runs have turned it more than `rehit_angle` in all.
10. Nudging or backing off a loose bolt never hides drag that wasn't backed over, or a rundown
    that's too short or too long, apart from the two limits on small movements in README.md, and
    drag that's gone by `start_angle`, or before a nudge stops, which can't be told from a kick.
11. A car's record has every run made on that car, once, in order and as it was judged then, and
    none from another car.
12. No list, record or report calls a car complete unless the station does.
13. A failed bolt never passes until it has been backed all the way out.
14. Torque that reaches `target_torque` is never ignored as a kick.

## The kick
- In a forward run, the samples before the first that's `start_angle` or more beyond the run's first
  are the kick. Its torque doesn't seat the bolt, isn't drag and isn't the peak, here or in any other
  rule. Its angle counts, and the plot draws it. Each pull has a kick of its own.
- A run whose torque reaches `target_torque` in those samples has no kick. It's judged, recorded and
  counted in the trends just as with no `start_angle`.
- No torque is ignored once the wrench has turned `start_angle`, even if it springs back. With no
  `start_angle`, none is ignored at all.
- Whether a run goes backward, or has a gap, depends on all its samples. One that goes backward has
  no kick.
- A forward run that stays under the target, and never turns `start_angle`, is all kick. So it's
  Barely turned, and has no peak.
- For rules 7 and 10, a nudge that's all kick, and is still above `max_drag` at the furthest angle
  that it turns to, hasn't settled. Its torque counts as drag, apart from the first `start_angle` of
  the whole rundown. So a tap of the trigger can send a sound bolt for rework.
- For rule 2, a last pull that has `seat_torque` both at the end of its kick and in the next sample
  is Tightened twice where it would have been Good.

## Other rules
- The wrench's controller names the bolt, as one with a position arm does. A second hit is still
  caught from the curve if that name is wrong, but it's the named bolt that is sent for rework.
- The station reads only its own text feed. A plant's wrench needs an adapter that appends to it.
- A silent controller raises no alarm. The feed has no heartbeat, so a dead controller looks like a
  quiet line, and the screen keeps showing the last car under its own id.
- A supervisor can't overrule the station. No key passes a bolt or clears a hold.
- A second hit costs a good bolt its pass if it passes the torque limit, shows a fault, or takes the
  total of its second hits beyond `rehit_angle`, which is Tightened twice. Each adds its furthest
  angle less its first. The total lasts until the bolt is loosened, even if the car leaves and comes
  back. Barely turned runs and whole good curves add to it too, whatever their torque, so a whole
  good curve always fails a passed bolt.
- Otherwise, a second hit on a passed bolt is Under torque, and fails it, if its rise is longer than
  `play` and it never reaches `target_torque`.
- A good curve on a failed bolt is Already tight, and the bolt keeps its fault.
- A second hit on a bolt that has no pass fails it, since nobody saw how it was tightened.
- A bolt that shows Not seated is just loose, and can be run again without loosening. If it had a pass,
  it fails instead.
- When a Not seated run leaves a bolt loose, the next run on that bolt of that car carries on from
  it, however many such pulls there are. Each adds its furthest angle less its first. Other
  work in between, or the car leaving and coming back, loses nothing.
- The whole rundown is held to `min_rundown`, `max_rundown` and `max_drag`, and only its last
  `seating_angle` is spared from `max_drag`. A pull that would be Not seated or Barely turned is
  Stripped thread if the whole is now beyond `max_rundown`.
- A rise ends with the last sample whose torque is no more than `max_fall` below the peak. Later
  samples don't count toward its angle, its final slope, its figure under the plot or the trends.
  Nor does earlier coasting, at more than `max_fall` below the highest torque so far, if the wrench
  springs back and takes hold again. They count for all else, so letting go more than `play` past
  the peak is Stripped thread.
- The last quarter of a rise begins when the wrench first gets there, though it may spring back out
  of it. Its slope is from the highest torque before then, to the peak.
- On a loose or untouched bolt, a Loosened run takes its first angle less its last off the rundown,
  down to zero. Drag at or beyond the new end is forgotten, and earlier drag is kept, including the
  run's own if it came forward again. At zero, all is forgotten.
- One that doesn't end behind its start adds its drag instead, and its last angle less its first, so
  that rocking a bolt can't make up for a short rundown. Its furthest angle is what's shown under its
  plot, and makes it Stripped thread beyond `max_rundown`. Otherwise it's still Loosened.
- On a loose or untouched bolt, a run that would be Loosened is Bad data if it has a forward step
  wider than `max_step`, wherever it ends, since nobody saw that drag.
- Every run on a bolt adds its last angle less its first to how far it's in, which stays between 0
  and `max_rundown`. That includes Bad data, and lasts if the car leaves and comes back.
- Only a Loosened run that leaves this at 0 frees a failed bolt, and starts its rundown afresh. A
  shorter one is still called Loosened, but the bolt keeps its fault, and the line under that name
  says how many degrees are left. The rework list gives them for each failed bolt that's in at all.
- Loosening a passed bolt frees it at once, starts its rundown afresh, and sets how far it's in to 0.
- The demo's loosening backs a bolt all the way out.
- A last pull that seats beyond `rehit_angle`, and slips back inside it with `seat_torque`, is
  Tightened twice where it would have been Good.
- A pull that seats within `rehit_angle` of its own start is a second hit, and the rise must come in
  one pull. Each pull is counted in the trends under the name that it got.
- The rundown figure under the plot is the whole, but earlier pulls aren't drawn.
- A forward run that turns no further than `rehit_angle` and never seats is Barely turned. On a loose
  or untouched bolt it's a pull, whose angle and drag count, but it leaves the bolt's mark as it was.
  A failed bolt keeps its fault. The trends leave it out.
- A run goes backward exactly when it turns back by more than `play` from an angle that it had
  reached, or pulls backward with `seat_torque`, or ends behind its start and has `seat_torque` in
  either direction somewhere behind its start. If it went forward by more than `rehit_angle` too, it
  fails the bolt. Any other run is judged, drawn and labelled as a forward one.
- A run that goes backward is drawn as backward only if it ends behind its start.
- The car is put on hold by any unreadable line, a sample or an `end` outside a run, an unknown bolt,
  or a run that never ends. A hold stays with that car for good. An unreadable line inside a run
  also fails that bolt.
- Runs before the first car are drawn and go into the trends, but count for no car, and carry
  nothing from pull to pull.
- Scanning the current car again does nothing. A car that comes back carries on as it left, and
  isn't held for what happened while it was away.
- If the feed is replaced or cut, the station forgets everything and reads the new file, so rotate
  it between shifts. A feed that's missing is waited for. It has to be a file, and not a pipe.
- A feed that's rewritten in place is noticed only if it's shorter than what was read, or the last
  4,096 bytes that were read have changed.
- A line counts once its line break is written. While the feed ends partway through one that isn't
  blank or a comment, a car that would be COMPLETE shows CATCHING UP.
- The plan is read once, at the start. After a restart with a new plan, the whole feed is judged by
  the new limits.
- No page cuts a number partway. A line or a title that doesn't fit is cut between words, and ends in
  an ellipsis. A first word that's too long is split, but not in a number. In text that wraps, a word
  that's wider than a whole row runs on to the next.
- Wherever the Station page draws a curve from before this car, or from an earlier visit, it says so.
  That's at the end of the plot's title, or on the row below if the title doesn't fit.
- The diagram fits if it leaves the plot's panel 24 columns and the rework list a row, so at 80 by 24
  it may be 52 by 12. Otherwise none of it is drawn. The size that the notice gives is the least
  that would do, but never under 80 by 24.
- Samples are rounded to hundredths. One beyond a million Nm or 100 million degrees is unreadable.
- Trends compare the last 100 tightenings with the 100 before, or half with half until there are 200.
  A shape is rising if its count grew by at least twice the square root of the two counts' sum, as
  from 0 to 4 or from 1 to 7. Good rises in the outer tenth of their allowed angles are tracked too.
- A run joins its car's record when it ends or is cut off, so one that's under way isn't there yet.
  One that's cut off belongs to the car that it began on.
- A car is Complete after rework if any of its runs left a bolt ✗. Loosening a good bolt and
  tightening it again isn't rework.
- The car at the station is Unfinished, even with every pass, unless it's on hold or the banner says
  COMPLETE. Any other car stands as it left, so one that left complete stays Complete while the feed
  is lost or being caught up with.
- Only a forward run that isn't Bad data, and seats beyond `rehit_angle`, has figures and names the
  limits that it broke. That includes a whole curve on a bolt that was already tight.
- A car arrives anew each time that it comes back. Its curves are dropped if it's complete when 500
  other cars have arrived since, and stay dropped if it comes back. Its later curves are kept.
- A list's pick starts on its first car, once any backlog has been read, and stays with that car. It's
  kept in view, so the latest cars can scroll off the top of a list that's left alone. If the car
  leaves the Unfinished page, a row says so, and Enter still opens it. A search that leaves it out
  moves the pick to the first match.
- A page's key starts that page afresh, with no search and no open record. Replacing the feed closes
  the record and forgets the pick, but a search goes on.
- The display's exit code is 2 for a bad command line or plan, 1 with no terminal, and 130 after
  Ctrl-C. `report` also exits with 2 if it can't read all of the feed, or can't write the record.
