# Reviews

## 2027-01-09, at 2b9c9a9: no bug found

### What I tried, on the built server
- About 2,300 random workshops, with 3 to 20 households a village and 1 to 24 volunteers, against a
  separate model of the rules. Each hour's events, timetables, weighings, directions and headcounts
  agreed, and so did each debrief's last chances, reasons, remedies and `would_have_reached`.
- About 12,000 replays, each with a lesson that was one megaphone, warning at the door or moving of
  livestock. The household reached shelter every time.
- Strangers and volunteers on the trainer's routes, odd names, titles, numbers and stops, repeats, eight
  callers playing or joining at once, a deleted account's name taken again, and a kill and restart.
- 200 finished exercises of the largest size, with 50 volunteers each. No hour took over 50 ms to play.
  Deleting a volunteer's account, and then the trainer's, cleaned up after them.
- An exercise saved by d578485, and finished by this build. A data file cut short after a kill: the
  server starts from the changes that are whole, and says in its log that it dropped a torn one.
- Not tried: the later days of a daily exercise, or a debrief in which no turn works as a last chance,
  or no remedy is enough. No random storm had either of those.

### Known gaps that could hurt a user, for the owner to decide
README.md names each of these, so none is counted as a bug. The worst is first.

1. **A lesson can strand the household that it's meant to save.** Take a workshop with seed 327 and the
   default size. In hour 3, each of six volunteers takes a village, uses the megaphone there and visits
   its eight households in order. The debrief says that household 20 would have left at 7:50, on "seeing
   Fatema's household leave". Play it again with a seventh volunteer, who waits in Keoratali and visits
   Fatema's (22) at 7:30. Household 20 does leave at 7:50, but it's turned away from the school and
   stranded. In 46 of 2,290 replays of such a lesson, the household didn't reach shelter. The debrief
   itself gives no hint of that. Should it allow for the room that the neighbor takes, or say that it
   doesn't?
2. **A timetable can promise a way back that will flood.** Seed 3, with 3 households a village. In
   hour 2, plan a megaphone at place 1, seven waits and a walk to place 7. The walk is `due` at 4:50.
   The volunteer is in fact cut off in Notun Char for good. The board of hour 3 does say `no_way`, in
   time to plan again. Should a `due` that's two or more hours ahead look less sure than a near one?
   This goes with the open question in NOTES.md.
3. **A volunteer can quickly find a seed that the trainer chose.** Trying seeds in turn in their own
   exercises found 2027 in 2 seconds, with nothing to slow them. They can then rehearse the same floods
   and minds.
4. **A seat from an old save isn't kept for its holder.** Volunteer 0 of an exercise saved by d578485
   left, and came back as volunteer 2, against rule 7 in NOTES.md. It happens only once for each.
5. **Anyone who can reach the service can use up its memory.** Sign-up is open, and one trainer's 200
   finished exercises of the largest size brought the server to about 150 MB.

## 2027-01-09, at 73e3e8f: no bug found

This looked where the review above didn't. The code is the same, so its five gaps still stand.

### What I tried
On the built server, apart from the later days of daily exercises, which ran `main` on a simulated clock.
- A daily exercise to landfall, through a power cut, three days of a full disk, and a clock set back and
  forward. Its timetables, reports and debrief matched those of a workshop with the same rounds. Then
  200 that were due at once, with a restart each day, and a volunteer's and the trainer's account
  deleted on the way. Each played one hour a day.
- About 9,000 replays from 4,000 random workshops, each with a lesson that had an escort, word of
  relatives or several remedies. The household always left at its last chance, and reached shelter in
  all but 30 (gap 7). Each volunteer's megaphones, visits and escorts in the debrief matched the reports.
- Debriefs in which no turn works as a last chance, or no remedy is enough (gaps 6 and 9).
- 90 exercises saved by each of 1ac39bc, 46a5a89 and dab13ad, at every hour, and finished by this build.
  They kept their boards and reports, and gained timetables. Their debriefs matched new exercises with
  the same rounds, but for 23 from 1ac39bc, which had already skipped a stop by that build's older rule.
- 25 kills while eight volunteers were saving rounds, which lost none that was acknowledged. A data
  folder reached through a link, a second server on it, a full memory, and 200 exercises of the largest
  size, one of which I counted at 10,869 reported events.
- A data folder replaced while in use. One more hour was played and acknowledged, and wasn't in the new
  folder. The store then refused the next write, and its log said why.
- Bengali names and titles, and misspelled fields, which are refused by name.
- Not tried: a daily exercise on the real clock, a lesson in which relatives leave first, or a backup.

### More known gaps that could hurt a user, for the owner to decide
README.md or NOTES.md allows each of these, so none is counted as a bug. The worst is first.

6. **A last chance that wouldn't have worked looks just like one that would.** Take seed 3, with 3
   households a village. In every hour, one volunteer plans six megaphones at place 4 with shelter 8, and
   another plans six at place 5 with shelter 7. The debrief gives household 12 a last chance of 8:50,
   and the lesson "a warning at the door at 3 flags". Play it again with a third volunteer, who visits
   at 8:40. The household leaves at 8:50, and is on the brick road at landfall. No other turn saves it
   either, since the two megaphones send it to and fro. The debrief names neither the directions nor
   the fact that it ignored them. Should it say when no turn works?
7. **An escort that the debrief asks for can lose its room to a neighbor who follows.** This widens gap
   1, since the lesson names no neighbor. Take seed 199, with gap 1's size and rounds. Household 38 is
   `no_escort`, with a last chance of 8:40. Play it again with a seventh volunteer, who offers the escort
   at 8:30. Household 33 sees 38 go, catches up at full speed and is let in first, and 38 is turned away.
   The household missed shelter in 30 of about 5,600 replays of a lesson with an escort. I followed up
   ten of those, and in each the lesson had moved others, who took the room.
8. **A random seed can be found too, by a volunteer who has the source.** README.md says to leave `seed`
   out, but a seed has only 32 bits. From the eight names in Jelepara on a new board, a search of every
   seed found just the right one, in 140 seconds on four cores and with no further request. That gives
   away every flood and mind, as in gap 3. Should a random seed be longer?
9. **Clashing directions can leave a household with a lesson that nobody could have given, or none.** In
   gap 6's exercise, household 17 lives ten minutes from a shelter that stayed empty, and is
   `warned_too_late`, with a last chance of 1:20. Its first lesson needs a visit at 1:10, before anyone
   can reach Uttar Para. With seed 10, household 15 has the same last chance and no lesson. Nothing
   tells the trainer that the directions were the cause.
10. **A clock that's briefly wrong stalls a daily exercise.** With the clock ten days ahead for a minute,
    the next hour was played at once. The one after was then set for ten days later, and the trainer's
    try at playing it got `plays_by_itself`. Should a trainer be able to play or move such an hour?
