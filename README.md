# Door to Door Warning

This is an HTTP service on which coastal volunteers rehearse for a cyclone. A trainer invents a union of
six villages, and a team of volunteers has eight storm hours, one each day, to get its households to
shelter. Households decide for themselves, mostly by watching the neighbors that they trust. After
landfall, the trainer's debrief shows who reached shelter, who stayed and what would have changed their
minds.

This page shows how to [run it](#running-it), [play it](#how-its-played) and
[read the debrief](#reading-the-debrief). It then lists the [routes](#routes), the [limits](#limits),
and [what's proved and what's only tested](#whats-proved-and-whats-tested).

## Running it

Build the service, and start it:

    stet build
    tmp/main

It listens on 127.0.0.1:8080 and saves in data/. `HOST`, `PORT` and `DATA` change those, and `HOSTS`
lists the names that it answers to. Sign-up is open, so let only people that you trust reach it.

Now play a workshop, which doesn't wait a day between hours. Run this in a second terminal, with curl
and jq. It signs up two new accounts, so change their names to run it again.

    api=127.0.0.1:8080
    sign_up() { curl -s $api/join --json '{"name": "'$1'", "password": "a long password"}' | jq -r .token; }
    trainer="Authorization: Bearer $(sign_up ayesha)"
    rina="Authorization: Bearer $(sign_up rina)"

    # Ayesha creates the exercise, and Rina joins it with the invitation's code.
    drill=$api/exercises/$(curl -s $api/exercises -H "$trainer" \
      --json '{"title": "Drill", "pace": "workshop", "seed": 3, "households_per_village": 3}' | jq -r .id)
    curl -s -o /dev/null $drill/volunteers -H "$rina" --json "$(curl -s $drill/invitation -H "$trainer")"

    # Rina plans the first hour. Ayesha plays it, and reads its report.
    curl -s -X PUT $drill/hours/1/round -H "$rina" --json '{"stops": [{"do": "megaphone", "place": 4},
      {"do": "visit", "household": 13}, {"do": "visit", "household": 13, "about": "livestock"}]}'
    curl -s -X POST $drill/hours/1/play -H "$trainer" | jq -r '.events[].text'

    # Ayesha plays on to landfall, and reads the debrief on the headcount and on household 12.
    for hour in 2 3 4 5 6 7 8; do curl -s -o /dev/null -X POST $drill/hours/$hour/play -H "$trainer"; done
    curl -s $drill/debrief -H "$trainer" | jq -rc '.residents,
      (.stayed[] | select(.household.id == 12) | .household.name, .reason, .would_have_left_with[].text)'

It prints:

    rina calls the warning through Hatkhola.
    rina warns Yunus's household in Hatkhola, at the door.
    rina gets the animals of Yunus's household in Hatkhola onto high ground.
    Yunus's household in Hatkhola leaves home.
    Yunus's household in Hatkhola is safe in Hatkhola Shelter.
    {"at_home":77,"on_path":0,"in_shelter":4}
    Fatema's household in Hatkhola
    not_persuaded
    a megaphone warning at 3 flags
    a warning at the door at 3 flags
    getting its goats onto high ground
    seeing Dulal's household leave

Rina got one household to shelter. Its neighbor stayed, and the debrief says what would have moved it.

## How it's played

Before each hour, the volunteers read the board, which shows the places, the paths, the households and
the team. Each plans a round of stops. The hour is then played, and its report says what happened. In a
workshop, the trainer plays every hour. In a daily exercise, the trainer plays the first, and the rest
play by themselves, 24 hours apart.

An hour is six turns of ten minutes. A volunteer walks to each stop by the quickest dry way, and
spends a turn there. Stops that don't fit in the hour carry over to the next. Volunteers have radios, so
they see water rising an hour ahead, and skip a stop that they can't reach, or whose household has left.
That costs only the walking already done for it.

| Stop | What it does |
|-|-|
| `{"do": "megaphone", "place": 0}` | Warns a whole village, apart from its outlying houses |
| `{"do": "visit", "household": 0}` | Warns one household, more strongly |
| `{"do": "visit", "household": 0, "about": "livestock"}` | Gets its animals onto high ground |
| `{"do": "visit", "household": 0, "about": "relatives"}` | Tells it that its relatives have left, if they have |
| `{"do": "escort", "household": 0}` | Goes all the way to shelter, at half speed, with a household that needs an escort, if it's ready to leave |
| `{"do": "walk", "place": 7}` | Just goes there, and spends no turn on arriving |
| `{"do": "wait"}` | Lets a turn pass |

A household leaves once its reasons to go weigh as much as its reasons to stay. The board shows that
weighing, and whom the household trusts, only after a volunteer has called at its door. The weights are
invented, and come from no survey.

| To go | Weight | To stay | Weight |
|-|-|-|-|
| The strongest warning that it has heard | 1 for each flag, and 2 more if at the door | Its own doubt | 1 to 6 |
| Each trusted neighbor that it has seen leave | 2 | Goats, or cattle | 1, or 3 |
| | | Relatives who, for all it knows, are at home | 2 |

One flag flies in hours 1 and 2, two in hours 3 to 5, and three after that. So early warnings are
weak, but low paths flood in hour 4 or 5, and middle ones in hours 6 to 8. Relatives phone as they
leave, until the network fails after hour 4. Without directions, a household makes for the
nearest shelter, and learns that it's full, or that a path has flooded, only by getting there.

### Timetables

Until landfall, each volunteer on the board has a `timetable`, with an entry for each stop of their
`round`, in order. It's the first of these that fits:

| Entry | What it means |
|-|-|
| `{"is": "after_escort"}` | They're escorting now, or an earlier stop is an escort that's due, so no time can be given |
| `{"is": "too_late"}` | Landfall comes before they can make or skip it, or an earlier stop is too late |
| `{"is": "not_needed"}` | Its household has already left |
| `{"is": "no_way"}` | They can expect to skip it, for want of a dry way |
| `{"is": "due", "hour": 1, "minute": 20}` | They can expect to make it in that turn, as a report would time it |

A walk is due when they stand at its place. One that ends just at landfall is in time, at hour 9,
minute 0. They finish any path that's under way, and then go path by path, as in the storm. So they may
set out for a stop and be cut off partway, which costs the walking that they did for it.

A timetable is a forecast, worked out afresh for each board. Trust it this far:
- **In the hour being planned,** a stop that's due is made at just that time, unless the round changes,
  or a household on it leaves or is offered another escort. Each round is timed alone, and households
  that are at home are taken to stay there.
- **In the next hour,** the same goes, since paths where the water is `rising` are taken to flood then.
- **After that, it knows of no more floods.** A path that the board shows as `dry` is taken to stay dry,
  however low it is. So a stop that's due two or more hours ahead may come at another time, or be cut
  off. Don't count on it for the way back, and read the board again each hour.

### Directions

A megaphone, any visit or an escort may name a `shelter`, as in
`{"do": "megaphone", "place": 2, "shelter": 7}`. The stop then also gives directions, unless it's
skipped. A shelter that's full or cut off is accepted. A village is refused with `not_a_shelter`.
- A visit directs that household, even if it brings no word of relatives. So does an offer of an
  escort, even if it isn't used.
- A megaphone directs the village's households that are still at home, apart from outlying houses, and
  any household that arrives in the village in that turn, even an outlying one that lives there. It
  doesn't reach one that's stranded.
- A household keeps the latest directions, and doesn't pass them on. Within a turn, the door beats a
  megaphone, and otherwise the volunteer who joined first wins.
- Directions tell it every path that's flooded in that hour, and nothing of rising water or full
  shelters. They add nothing to its reasons to leave, and reserve no room.

From the next turn, it takes the quickest way that it knows to that shelter. If it has found that one
full, or knows no way there, it makes for the nearest. The board shows the shelter as the household's
`directed_to`, and the stop's line in the hour's report has it as `shelter`.

## Reading the debrief

A household that stayed is judged at its `last_chance`: the last turn in which it could have set out
and been let into a shelter by landfall. Arriving in the storm's last turn counts.
- It travels as it would in the storm. If it needs an escort, it has one, and goes at half speed.
- It sets out with the directions that it had really heard before that turn. It also hears those that a
  megaphone really called in a village, in the turn in which it would arrive there.
- Everyone else does as they really did. A shelter lets it in if there was room for all of it at the
  end of the turn in which it arrives, after all who really came in that turn.
- The storm's first turn is never a last chance. If no other turn works, every shelter is taken to
  have room, and the household to hear no directions at all. `no_turn_works` is true just then, and
  means that leaving at the last chance wouldn't really have got it to shelter.

`last_chance_without_directions` is the last turn that would have got it in, had it heard no directions
at home or on its way. Its pace, the real room, everyone else and the first turn are as above. It's
shown only if there's such a turn, and either that's later than `last_chance` or `no_turn_works` is
true. So it marks the households that the team's directions cost time.

Its `weighing` is as the turn of its `last_chance` began. Each lesson in `would_have_left_with` comes in
the turn before, and goes by the flags of that earlier turn. A lesson says what would have made the
household leave, which [isn't always enough to save it](#lessons).

Its `reason` is the first of these that fits:

| Reason | The household |
|-|-|
| `no_escort` | Was persuaded at its last chance |
| `persuaded_too_late` | Was persuaded by landfall |
| `never_warned` | Was never reached by a warning |
| `warned_too_late` | Had its first warning in the turn of its last chance, or later |
| `not_persuaded` | Was warned in time, but that wasn't enough |

A household in `on_path` has its `directed_to`, if it heard any directions, and `would_have_reached`.
That lists each shelter that would have let it in by landfall, had it been directed there at its door in
the turn before it left, and heard no other directions. It leaves when it really did, and its pace, the
room and everyone else are as for a last chance. The list may be empty.

## Routes

| Route | Who | What it does |
|-|-|-|
| `POST /join`, `POST /login` | anyone | Takes `name` and `password`, and returns a bearer `token` |
| `POST /logout`, `DELETE /me` | a member | Ends the session, or deletes the account |
| `POST /exercises` | a member, who becomes its trainer | Takes `title`, and optionally `pace` (`daily` or `workshop`), `seed` and `households_per_village` (3 to 20, or else 8) |
| `GET /exercises` | a member | Lists those that they train or volunteer in |
| `GET /exercises/:id` | the team | The board: places, paths, households, and everyone's position, round and timetable |
| `DELETE /exercises/:id` | the trainer | Deletes it |
| `GET /exercises/:id/invitation` | the trainer | The `code` to give to volunteers |
| `POST /exercises/:id/volunteers` | a member who has the `code` | Joins the team |
| `DELETE /exercises/:id/volunteers/:volunteer` | that volunteer, or the trainer | Leaves the team, or removes them and changes the `code` |
| `PUT /exercises/:id/hours/:hour/round` | a volunteer | Replaces their round with up to 30 `stops` |
| `POST /exercises/:id/hours/:hour/play` | the trainer | Plays the hour. A daily hour that plays by itself is refused with `plays_by_itself` |
| `GET /exercises/:id/hours/:hour` | the team | What happened in an hour that has been played |
| `GET /exercises/:id/debrief` | the trainer | The debrief, after landfall |
| `GET /healthz` | anyone | Answers 200 while the service is up |

A refusal looks like `{"error": "wrong_hour", "message": "…"}`.

A `seed` is 0 to 9007199254740991, and the same seed and size give the same union, for any trainer. If
it's left out, one is drawn at random from the whole range. The debrief shows it, so that the union can
be played again.

## Limits

An exercise enrolls at most 50 volunteers, and a member is in at most 200 exercises. A timetable knows
only of the water on the board, so it [can promise a way back that will flood](#timetables).

### Lessons

- **A lesson can leave its household without room.** It may move others too, which the last chance leaves
  out. A neighbor who goes ahead of the household, or follows it and overtakes its escort, might take the
  room, and the household may then be stranded. The debrief gives no hint of that. In replays of random
  storms, about 2% of the lessons in which a neighbor leaves ended outside a shelter, and so did about
  0.5% of those with an escort.
- **A lesson may be one that nobody could have given.** Clashing directions can put a last chance so
  early that no volunteer could have reached the village. `last_chance_without_directions` shows that the
  directions were the cause.
- **There's no lesson where no remedy would have been enough.** That takes a doubt of 6, only one trusted
  neighbor, and full shelters or directions that put the last chance at 3:00 or earlier.

### Running a service

- **Anyone who can reach the service can fill its memory,** since sign-up is open. One account's 200
  exercises can take 5 MB or more. Played to landfall at the largest size, they brought the server to
  about 150 MB.
- **A volunteer can guess a small seed** in seconds, by trying seeds until the board matches, and so
  learn the floods and minds in advance. Nothing slows them. A trainer who minds should leave `seed` out.
- **A wrong clock moves a daily exercise's hours.** One that jumps ahead plays an hour early, and can
  leave `next_hour_at` days away. While that's more than 36 hours from now, the trainer may play the hour,
  and the next is then due 24 hours after they did. If they leave it, it still plays at its set time. At
  36 hours or less, they get `plays_by_itself`. A clock that's set back can also put an hour that far
  off, and so let them play it early.
- **Stop the service before you replace its data folder.** If it's running, it may acknowledge one more
  change that the new folder doesn't have, before it refuses to write.

### Exercises from earlier versions

- **Someone who left under an early version gets a new seat.** A member who leaves and comes back is
  otherwise the same volunteer. But version d578485 and those before it didn't record whose seat is
  whose. Whoever still holds such a seat keeps it, and someone who had already left one can't be
  recognized.
- **An old random seed can be found.** An exercise that was created while seeds had only 32 bits keeps
  its seed, which is short enough to search for in a few minutes.

## What's proved, and what's tested

The proofs are about calls that finish. None rules out a panic, which fails its request and saves nothing.
The tests of daily exercises run on a simulated clock, and no test restores a backup.

### The storm

These are proved for every storm:
- A household leaves home only if the news that had reached it before that turn was enough, and
  never without a warning or a trusted neighbor's departure. A warning counts only from a megaphone
  within earshot or a visit to that house. A departure counts only if it really happened, and was in
  the same village, phoned in by relatives or told at the door.
- A megaphone, a visit or an offer of an escort gets into the record only if the volunteer that it
  names had that stop on their round, and was in that village as the turn began. It gives just the
  directions that the stop had.
- A household that's called on is at home. It's told that its relatives have left only if they have.
- A household knows only of directions that it's recorded as hearing. Those came from a stop in that
  turn: at its door, by a megaphone within earshot of its home, or by one in the village where it stands
  on its way, if it isn't stranded.
- Giving and hearing directions adds nothing to a household's reasons to leave or to stay.
- A household that needs an escort has one for as long as it's on a path.
- A report says `not_needed` of a household at home only if the volunteer is at its door, and it has an
  escort as that turn ends. That doesn't cover a stop that's skipped for want of a dry way.
- No resident is lost or added. Each is counted once, at home, on a path or in a shelter, and no
  shelter holds more than its capacity.
- No household or volunteer steps onto a flooded path.
- Playing a turn never rewrites earlier events, and gives each new one that turn's time.

A storm in which nothing happened would meet all of those. So these are only tested, against plain
models of whole storms:
- A persuaded household does leave.
- Volunteers make their stops in order, one a turn, and go by the quickest dry way.
- The floods and full shelters in the record were really met.
- A household hears the directions that reach it, and keeps the right ones. On its way, it hears them
  only as it arrives in a village.
- It keeps walking at its own pace, and chooses its way by its directions and what it has met itself.
- The board shows everyone where they are.

Only examples show that megaphones alone aren't enough to do well.

### The timetables

These are proved:
- There's an entry for each stop.
- A stop that's due isn't in the past, and is over by landfall and before any later one is due.
- A household at home is never `not_needed`, and one that has left is never `due` or `no_way`.
- `after_escort` is given just where the table above says, and every stop after one that's too late is
  too late.

These are only tested:
- The times are right, and so is when a stop is `no_way` or the first to be `too_late`. The test plays
  each round of random storms alone, with the storm's own code.
- A stop that's due in the hour being planned is made at that time, with the whole team playing.
- The board has each volunteer's own timetable, until landfall.

### Saved exercises

These are proved for every route and job, taking the store's word for how it keeps rows, and are checked
again at each save:
- Only its trainer creates or deletes an exercise, or changes its code. It begins at hour 1 with no
  events and no volunteers, and its trainer, pace, seed, union and households never change.
- The storm goes forward exactly an hour at a time, keeps its earlier events, and adds only that
  hour's. Between hours nobody moves, though a new volunteer may arrive at the office.
- Only the trainer plays an hour that has no set time, or is set for more than 36 hours away. Nobody
  plays any other before its time.
- Each daily hour but the last sets the next. If it was one of those that only the trainer plays, that's
  for 24 hours later. Otherwise it's at least a day after it was due, and 12 to 36 hours after it was
  played.
- Members enroll only themselves and plan only their own round. Only they or the trainer can empty
  their seat. Playing an hour only takes stops off the front of each round.
- Whoever leaves a seat is remembered, however old the save. A member can come back only to their own
  seat, and never takes a second. That leaves out someone whom an earlier version let go unrecorded.

It's also proved that a saved exercise is only handed to its team, to someone with its code, or to
the job that plays an hour that's due. And whatever the clock has done, a try at playing the current hour
by hand, even one that's refused, leaves the exercise with no more than 36 hours to wait.

The limit of 200 exercises for a member is checked at each save, and isn't proved.

These are only tested:
- Only the trainer can read the code and the debrief, and the debrief only after landfall.
- Each other route asks for the right kind of caller, and accepts a fair request.
- Removing a volunteer changes the code.
- Someone who comes back is let in, even on data that version d578485 saved.
- An exercise enrolls at most 50 volunteers.
- An hour that's due does get played, through crashes and outages.

### What's hidden from the team

Take two exercises with the same events so far, which differ only in their seed, their code, floods more
than an hour ahead, or the doubt, trust and relatives of households that nobody has called on. It's
proved that they give the same board, timetables included, the same reports and the same entry in the
list. It's also proved that they refuse the same reports and rounds in the same words, and the same new
volunteers, once their code has been accepted.

That proof, in src/secrecy.stet, stops at the functions that make those replies. That no route adds a
secret on the way out is tested, by comparing all that a volunteer is sent by two such servers.
Neither covers how long a reply takes, what the team can infer from who leaves, or guessing the seed.
It's only tested that a random seed uses all 53 bits, and that each of them shapes the union.

### The debrief

These are proved, taking each last chance as it's shown:
- The debrief lists as having stayed just the households that are at home.
- Each lesson in `would_have_left_with` is enough to persuade the household, by the table of weights
  above. That takes all of the lesson's `remedies` together, in the turn before the last chance, on top
  of what the household had really heard by then.
- A lesson names only trusted neighbors, and asks for an escort just when one is needed.
- There's at least one lesson, unless the household's doubt outweighs a warning at the door and all of
  its trusted neighbors together.
- The `reason` is the first of the five that fits, so no household that a warning reached is called
  `never_warned`.

None of that says that the team could have brought a lesson about, or that the household would then have
reached shelter. A neighbor who leaves first may take its room.

These are only tested:
- A household that set out at its last chance would be let in, with everyone else doing as they really
  did, and no later turn would do. Where the debrief says `no_turn_works`, none does. The test walks it
  from each turn of random storms, with the storm's own code.
- `last_chance_without_directions` is the right turn, and is shown just where it should be, in the same
  way.
- `would_have_reached` has just the shelters that would have taken a household, in the same way.
- No invented household is too stubborn for a lesson once two flags fly.
- The household really sets out when the storm is replayed with a lesson.
- A lesson has no remedy to spare.
- The wording is right, and so is the rest of the debrief.
