# Notes

## Open questions
- Can a trainer play faster than one storm hour a day? The spec doesn't say. An exercise is daily
  unless its trainer creates it as a workshop, where the trainer plays each hour by hand.
- May volunteers read the debrief? The spec calls it the trainer's, so only the trainer can.
- Do the able members of a household leave without someone who needs an escort? Here a household
  stays together, so they all wait.
- The weights behind a household's decision are invented, and come from no survey. Someone who
  knows the coast should look at them before they're used to teach.
- Names and reports are in English. Should they be in Bangla?

## What must always hold
1. A household acts only on warnings and departures that could have reached it.
2. Someone who needs an escort never travels without one.
3. Every resident is always counted at home, on a path or in a shelter that has room.
4. Nobody steps onto a path that has flooded.
5. What the debrief says would have changed a household's mind really would have.
6. A daily exercise plays one storm hour a day, and an hour that has been played never changes.
7. Only my team sees our exercise, and nobody else plans my round.
