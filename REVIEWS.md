# Reviews

## 2027-01-09, at 2b9c9a9: no bug found

### What I tried, on the built server
- About 2,300 random workshops, with 3 to 20 households a village and 1 to 24 volunteers, against a
  separate model of the rules. Each hour's events, timetables, weighings, directions and headcounts
  agreed, and so did each debrief's last chances, reasons, remedies and `would_have_reached`.
- About 12,000 replays, each with a lesson that was one megaphone, warning at the door or moving of
  livestock. The household reached shelter every time.
- Strangers and volunteers on the trainer's routes, odd names, titles, numbers and stops, repeats, eight
  callers playing or joining at once, a deleted account's name taken again, and a kill and restart.
- 200 finished exercises of the largest size, with 50 volunteers each. No hour took over 50 ms to play.
  Deleting a volunteer's account, and then the trainer's, cleaned up after them.
- An exercise saved by d578485, and finished by this build. A data file cut short after a kill: the
  server starts from the changes that are whole, and says in its log that it dropped a torn one.
- Not tried: the later days of a daily exercise, or a debrief in which no turn works as a last chance,
  or no remedy is enough. No random storm had either of those.

### Known gaps that could hurt a user, for the owner to decide
README.md names each of these, so none is counted as a bug. The worst is first.

1. **A lesson can strand the household that it's meant to save.** Take a workshop with seed 327 and the
   default size. In hour 3, each of six volunteers takes a village, uses the megaphone there and visits
   its eight households in order. The debrief says that household 20 would have left at 7:50, on "seeing
   Fatema's household leave". Play it again with a seventh volunteer, who waits in Keoratali and visits
   Fatema's (22) at 7:30. Household 20 does leave at 7:50, but it's turned away from the school and
   stranded. In 46 of 2,290 replays of such a lesson, the household didn't reach shelter. The debrief
   itself gives no hint of that. Should it allow for the room that the neighbor takes, or say that it
   doesn't?
2. **A timetable can promise a way back that will flood.** Seed 3, with 3 households a village. In
   hour 2, plan a megaphone at place 1, seven waits and a walk to place 7. The walk is `due` at 4:50.
   The volunteer is in fact cut off in Notun Char for good. The board of hour 3 does say `no_way`, in
   time to plan again. Should a `due` that's two or more hours ahead look less sure than a near one?
   This goes with the open question in NOTES.md.
3. **A volunteer can quickly find a seed that the trainer chose.** Trying seeds in turn in their own
   exercises found 2027 in 2 seconds, with nothing to slow them. They can then rehearse the same floods
   and minds.
4. **A seat from an old save isn't kept for its holder.** Volunteer 0 of an exercise saved by d578485
   left, and came back as volunteer 2, against rule 7 in NOTES.md. It happens only once for each.
5. **Anyone who can reach the service can use up its memory.** Sign-up is open, and one trainer's 200
   finished exercises of the largest size brought the server to about 150 MB.
