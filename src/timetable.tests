import random
import ./board
import ./events { Event }
import ./exercise { Exercise }
import ./random_storms
import ./samples { escort, megaphone, visit, waits, walk }
import ./storm { Storm }
import ./workshops { new_workshop }

fn Exercise.play_until(edit self, hour: Int) {
  while @storm.census.hour() < hour { @play_hour(Moment.epoch()) }
}

fn Exercise.plan_in(edit self, hour: Int, round: [Stop]) {
  @play_until(hour)
  @plan(0, copy round)
}

// The volunteer's timetable on the board, written as in "1:50 no_way 2:00".
fn Exercise.times(self) -> Text {
  shown = board.board("", self).volunteers[0].timetable else panic("it's before landfall")
  shown.map(word_for).join(" ")
}

fn word_for(timing: Timing) -> Text {
  match timing {
    :due(time) => "{time.hour}:{time.minute.zero_pad(2)}"
    :after_escort => "after_escort"
    :too_late => "too_late"
    :not_needed => "not_needed"
    :no_way => "no_way"
  }
}

fn times_in(hour: Int, round: [Stop]) -> Text {
  var exercise = new_workshop(3)
  exercise.plan_in(hour, round)
  exercise.times()
}

test "each stop is due after the walk to it, and all but a walk take a turn" {
  var exercise = new_workshop(3)
  exercise.plan_in(1, [megaphone(4), visit(12), megaphone(2, 7), :wait, visit(8), walk(7), :wait])
  expect exercise.times() == "1:00 1:10 1:40 1:50 2:00 2:40 2:40"

  exercise.play_until(2)
  made = exercise.storm.log.filter(event => event.what.volunteer() is not none)
  expect made.map(event => Int(event.minute)) == [0, 10, 40]
  expect exercise.times() == "2:00 2:40 2:40"
}

test "a path that's under way is finished first, even for a new round" {
  var exercise = new_workshop(3)
  exercise.plan_in(1, waits(5) + [megaphone(0)])
  expect exercise.times() == "1:00 1:10 1:20 1:30 1:40 2:30"

  exercise.play_until(2)
  expect exercise.storm.census.post(0) is :on_path(leg) and (leg.to, leg.minutes_left) == (2, 10)
  expect exercise.times() == "2:30"

  exercise.plan_in(2, [megaphone(4)])
  expect exercise.times() == "2:30"
}

test "rising water can be crossed in this hour, and then cuts the volunteer off" {
  expect times_in(3, [megaphone(0), megaphone(1), walk(7), megaphone(1)]) == "3:40 4:10 no_way 4:20"
}

test "a stop that's cut off partway costs the walking that was done for it" {
  expect times_in(3, waits(4) + [megaphone(1), megaphone(2)]) == "3:00 3:10 3:20 3:30 no_way 4:00"
}

test "a volunteer goes round a flood" { expect times_in(5, [megaphone(0)]) == "6:00" }

test "a flood that's more than an hour ahead isn't allowed for until the board shows it" {
  var exercise = new_workshop(3)
  exercise.plan_in(2, waits(12) + [megaphone(1)])
  expect exercise.times().ends_with("3:50 4:40")

  exercise.play_until(3)
  expect exercise.times().ends_with("3:50 no_way")
}

test "a household that has left needs no visit, and no walk to it" {
  var exercise = new_workshop(3)
  exercise.plan_in(1, [walk(2)])
  exercise.plan_in(3, [megaphone(2)])
  exercise.plan_in(4, [visit(6), visit(8), visit(7), megaphone(4)])
  expect exercise.times() == "not_needed 4:00 not_needed 4:30"

  exercise.plan_in(4, [walk(4), visit(6), :wait])
  expect exercise.times() == "4:20 not_needed 4:20"

  // With no turn left, there's none to skip it in.
  exercise.plan_in(8, waits(5) + [visit(6), :wait, visit(6)])
  expect exercise.times().ends_with("8:40 not_needed 8:50 too_late")
}

test "no time is given after an escort" {
  var exercise = new_workshop(5)
  exercise.plan_in(1, waits(3) + [escort(6), megaphone(2), walk(7)])
  expect exercise.times() == "1:00 1:10 1:20 1:50 after_escort after_escort"

  exercise.play_until(2)
  expect exercise.storm.census.post(0) == :escorting(6)
  expect exercise.times() == "after_escort after_escort"
}

test "an escort in the last turn still hides the rest, and one that's too late doesn't" {
  expect times_in(8, waits(5) + [escort(14), :wait]).ends_with("8:50 after_escort")
  expect times_in(8, waits(6) + [escort(14), :wait]).ends_with("8:50 too_late too_late")
}

test "a round is timed through every hour that's left" {
  there_and_back = List.filled_by(14, at => if at % 2 == 0 { walk(8) } else { walk(7) })
  expect times_in(1, there_and_back)
    == "1:30 2:10 2:50 3:30 4:10 4:50 5:30 6:10 6:50 7:30 8:10 8:50 too_late too_late"
}

test "only a walk can be due just at landfall, and not after a stop that's too late" {
  expect times_in(8, []) == ""
  expect times_in(8, waits(3) + [walk(8), :wait]) == "8:00 8:10 8:20 9:00 too_late"
  expect times_in(8, waits(4) + [megaphone(5), walk(5)]) == "8:00 8:10 8:20 8:30 too_late too_late"
  expect times_in(8, waits(6) + [walk(4), walk(0)]).ends_with("8:50 9:00 too_late")
  expect times_in(8, waits(5) + [walk(5)]).ends_with("8:40 too_late")
}

// Up to 30 stops of every kind. Some rounds keep to a village at a time, and others roam.
fn wandering_round(edit rng: random.Rng, storm: Storm) -> List<Stop> {
  var stops = random_storms.random_round(edit rng, storm)
  if rng.chance(0.5) { rng.shuffle(edit stops) }
  if rng.chance(0.5) { stops.retain(stop => stop is not :escort(_)) }
  for _ in 0..rng.below(20) {
    extra = if rng.chance(0.5) { walk(PlaceId(rng.below(9))) } else { Stop.wait }
    stops.insert(rng.below(stops.size + 1), extra)
  }

  copy stops.first_items(rng.below(31))
}

// Six volunteers play at random until `hour` has been planned. No path floods after `last_flood`.
fn random_drill(seed: u32, hour: Int, last_flood: Int? = none) -> Exercise {
  var exercise = new_workshop(seed, 6, last_flood), rng = random.new(seed)
  for planned_in in 1..=hour {
    exercise.play_until(planned_in)
    for at in 0..6 {
      if rng.chance(0.6) {
        exercise.plan(VolunteerId(at), wandering_round(edit rng, exercise.storm))
      }
    }
  }

  exercise
}

fn due_at(minute: Int) -> Timing { :due(Time { hour: 1 + minute / 60, minute: minute % 60 }) }

// What became of a stop that the storm took off a round, in the turn that had these events.
fn fate_of(stop: Stop, by: VolunteerId, turn: [Event], minute: Int, census: Census) -> Timing {
  happened = turn.map(event => event.what)
  if stop.household() is some(id) and happened.has(:not_needed(by, id)) { return :not_needed }
  if stop.place(census) is some(place) and happened.has(:no_way(by, place)) { return :no_way }
  due_at(minute)
}

// Plays one volunteer's round to landfall with the storm's own code, while no household sets out.
fn rehearse(take start: Census, by: VolunteerId, round: [Stop]) -> List<Timing> {
  var census = start, plans = census.posts.map(_ => List<Stop>()), fates = List<Timing>()
  plans[Int(by)] = copy round
  while not census.is_over() and census.post(by) is not :escorting(_) {
    var turn = List<Event>()
    rounds.take_turns(edit census, edit turn, edit plans)
    for stop in round[fates.size..round.size - plans[Int(by)].size] {
      fates.push(fate_of(stop, by, turn, census.minute, census))
    }

    census.walk()
    census.end_turn()
  }

  for stop in round[fates.size..] {
    :walk(to) = stop else break
    if census.post(by) != :at(to.place) { break }
    fates.push(due_at(480))
  }

  fates.grow_to(
    round.size,
    if census.post(by) is :escorting(_) { :after_escort } else { :too_late },
  )
  fates
}

test "a timetable is what the volunteer would do alone, if only the rising water came" (seed: u32) {
  for hour in 1..=8 {
    calmer = random_drill(seed, hour, last_flood: hour + 1).storm.census
    for shown in board.board("", random_drill(seed, hour)).volunteers {
      expect shown.timetable == rehearse(calmer, shown.id, shown.round)
    }
  }
}

// Whether one of these stops' households left, or was offered someone else's escort.
fn is_upset(stops: [Stop], by: VolunteerId, events: [Event]) -> Bool {
  events.any(event => match event.what {
    :left(id, _) => stops.any(stop => stop.household() == id)
    :offered_escort(other, id) => other != by and stops.any(stop => stop.household() == id)
    else => false
  })
}

test "a stop that's due in the hour being planned is made at just that time" (seed: u32) {
  for hour in 1..=8 {
    exercise = random_drill(seed, hour)
    team = board.board("", exercise).volunteers
    var storm = copy exercise.storm, plans = team.map(shown => shown.round)
    for _ in 0..6 {
      (minute, known, planned) = (storm.census.minute, storm.log.size, copy plans)
      storm.play_turn(edit plans)
      for at, shown in team {
        times = shown.timetable else panic("it's before landfall")
        for index, stop in shown.round {
          if times[index] != due_at(minute) { continue }
          if is_upset(shown.round[..index + 1], shown.id, storm.log[exercise.storm.log.size..]) {
            continue
          }

          // It came off in this turn.
          expect plans[at].size < shown.round.size - index <= planned[at].size
          expect fate_of(stop, shown.id, storm.log[known..], minute, storm.census) is :due(_)
        }
      }
    }
  }
}
