# Notes

## Open questions about the spec
- **What stops a player from holding forever?** The spec doesn't say. Here the gate closes after a
  set number of beats, and trucks that are still in line score nothing.
- **What does a detour cost?** Here it takes a beat and 3 points, and the truck's freight isn't
  scored. A score can be negative.
- **Can relief pass a limit?** Here it can't. Only a reading above the limit does, and one that
  equals the limit is safe.
- **Does a truck score if it leaves the deck on the beat of an overload?** Here it does, since it's
  across by the time that the gauges are read.

## Rules that must always hold
1. A gauge shows exactly the sum of each truck's weight times the influence where it stands.
2. The preview never lies: if I let nothing else on, the gauges read what it said.
3. Every decision moves every truck on the deck by one cell, and no truck is lost or counted twice.
4. My shift ends the moment that a gauge passes its limit, and never for a reading within it.
5. I score for all the freight that got across before then, and for nothing after.
6. Every level can be won: it has a safe sequence that earns its target score.
