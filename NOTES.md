# Notes

## Open questions
- **How does the station know which bolt the wrench is on?** SPEC.md doesn't say. We assume that the
  wrench's controller names it, as one with a position arm does. A second hit is still caught from
  the curve if that name is wrong, but it's the named bolt that is sent for rework.
- **What does a real controller send?** SPEC.md names no protocol, so the station follows a plain
  text file, which an adapter for the plant's wrench would append to.
- **Does a second hit cost a good bolt its pass?** We say no, unless it turns the bolt further,
  passes the torque limit or shows a fault.
- **May a supervisor overrule the station?** We say no. No key passes a bolt or clears a hold.

## Rules that must always hold
1. Reaching the target torque is never enough. A bolt passes only if it ran down freely, seated, and
   then rose within the engineer's limits, so a crossed or stripped thread doesn't pass.
2. Tightening a bolt that's already tight never advances the count.
3. Loosening a bolt withdraws its pass.
4. A car is complete only when every bolt in the plan has a pass, each counted once.
5. Work on one bolt never changes another bolt, or another car.
6. Lost or garbled data never earns a pass, and the screen doesn't say that a car is complete while
   the station can't tell.
