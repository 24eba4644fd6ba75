# Notes

## Open questions
- **What does a failed probe prove?** Here the time between two probes of a component counts only
  if both gave the same answer and no probe was missed between them. So the seconds in which an
  outage began or ended are unobserved, up to one interval at each end. A court may prefer to
  charge those to the outage.
- **Does maintenance count toward the threshold?** The spec doesn't say. It does, unless the court's
  rules excuse it, since that's the safer answer for a lawyer. It's always listed as an outage.
- **May staff's word stand in for a probe?** Here a correction can set any state of a component,
  even for time that wasn't watched. The statement then says who did it and why, and gives the
  probes' own totals too.
- **Should statements be in Portuguese, or signed?** They're English text, with a checksum and no
  signature.
- **Weekends and holidays.** A statement gives the facts for any day. Whether a deadline moves is
  left to the court.

## Rules that must always hold
1. Available, unavailable and unobserved seconds add up to the whole day.
2. Time when nobody was watching is never passed off as an outage, or as working service.
3. Failures that overlap are counted once.
4. A failed component with a working substitute isn't an outage.
5. The threshold is called reached, or not reached, only if that's so whatever happened while nobody
   was watching.
6. Declaring maintenance afterward never takes away a lawyer's outage.
7. An issued statement never changes. Corrections appear as numbered amendments.
