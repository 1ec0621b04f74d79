# Notes

## What must always hold
1. A household acts only on warnings, departures and directions that could have reached it. Directions
   add nothing to its reasons to leave.
2. Someone who needs an escort never travels without one.
3. Every resident is always counted at home, on a path or in a shelter that has room.
4. Nobody steps onto a path that has flooded.
5. A daily exercise plays one storm hour a day. Nobody plays an hour before its time, except its
   trainer when it's more than 36 hours away. An hour that has been played never changes.
6. Only its team sees an exercise, and nobody but a volunteer plans that volunteer's round. A member is
   only ever one of its volunteers, even after leaving and coming back, apart from README.md's limit on
   old saves.
7. Only the debrief shows the seed. Before it, no reply shows a flood more than an hour ahead, or the
   mind of a household that nobody has called on.
8. A stop that the timetable has as due in the hour being planned is made at just that time, unless
   the round changes, or a household on it leaves or is offered another escort.
9. What the debrief says of a household is true:
   - What it says would have changed the household's mind really would have.
   - It never says `never_warned` of a household that a warning reached.
   - Had the household set out at the last chance shown, with the directions that it had heard and
     would hear on its way, and with everyone else doing as they really did, it would be in a shelter by
     landfall. No later turn would do. The one exception is where no turn works, and the debrief says so.
   - `would_have_reached` lists just the shelters that would have taken the household in, had it been
     directed there as it left.

## Other rules
- Households decide at the start of a turn, so they act on news one turn after it happens. An event's
  time is the start of its turn.
- Whoever is on a path as it floods wades on to its end.
- A household stays together, so its able members wait with someone who needs an escort.
- A household that has left never goes back. With no way to a shelter that might have room, it's
  stranded for good, is counted on its last path, and keeps its escort.
- A shelter takes a whole household or none of it. Volunteers take up no room, and aren't residents.
- A household that's persuaded but knows of no way out stays at home. If directions told it of the
  floods, it doesn't go to look at them, so no report says that it found them.
- A household keeps its `directed_to` once it's stranded or in a shelter, even a different one.
- Skipping a stop takes no time, but there has to be a turn left to do it in. So once a round has
  reached landfall, the timetable has every stop as `too_late`, even if its household has left, apart
  from walks to where the volunteer already stands.
- A volunteer whose offer of an escort is still open as the hour ends counts as escorting, so their
  whole timetable is `after_escort`. One who has left the team has an empty timetable.
- An escort persuades nobody. If the household doesn't set out in the next turn, the escort moves on.
  Of two who offer in the same turn, the one who joined first stays, and the other skips that stop.
- A new round takes effect once the path or the escort that's under way is finished. A round with a
  stop that makes no sense is refused whole.
- Volunteers start at Hatkhola, and can join until landfall. The trainer can be one too.
- When a volunteer leaves, their round and their name go, even from the reports of earlier hours, but
  they finish any escort. If they come back, they carry on from wherever their volunteer stands, and are
  named again. For that, an exercise keeps the id of each account that has joined it.
- The trainer can remove a volunteer who has already left. That changes the invitation's code too, and
  is how to stop them from coming back.
- Deleting an account deletes the exercises that it trains, and leaves the others.
- After an outage, a daily exercise plays only the one hour that was due. The next keeps its time of
  day, and is at least 12 hours later.
- Each volunteer who has left still counts, once, toward an exercise's limit of 50.
