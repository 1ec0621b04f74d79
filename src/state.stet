// The stored data, and the rules that every change to it follows.
import server/private_rows { Private }
import server/saved_state { Tx }
import server/store
import ./access
import ./exercise { Exercise }

const max_exercises_per_member = 200

// `team` finds an exercise by its trainer or by any of its volunteers.
pub data ExerciseIndexes { team: store.Index<Text>, due: store.Due }

pub ExerciseIndexes is store.Indexes<Text, Private<Exercise>> {
  fn add_keys(edit self, _id: Text, stored: Private<Exercise>) {
    for member in stored.read_for_index(@team).members() { @team.add(member) }
    @due.add(stored.read_for_index(@due).next_hour_at)
  }
}

// An exercise's owner is its trainer. Handlers can look inside one only through access.stet.
pub type State {
  pub exercises: store.Table<Text, Private<Exercise>, store.InMemory, ExerciseIndexes> =
    store.Table(),
}

pub State is store.Tables

pub const database = saved_state.Database<State>.new()

pub fn State.save(edit self, id: Str, take exercise: Exercise) {
  trainer = exercise.trainer
  @exercises.put(id, Private(trainer, exercise))
}

// Deletes a removed member's own exercises, and empties their seats in others. The library calls
// it as that member.
pub fn State.remove_member(edit self, edit tx: Tx, _member_id: Str) {
  State { exercises: _ } = self  // A new table won't compile until it's listed here.
  viewer = access.writer_for(tx)
  for id in access.exercise_ids(self, viewer) {
    var exercise = access.team_exercise(self, viewer, id)
    if exercise.trainer == viewer.member {
      @exercises.remove(id)
    } else {
      exercise.vacate(exercise.volunteer_for(viewer.member) else panic("they're in the team"))
      @save(id, exercise)
    }
  }
}

pub State is saved_state.Stored {
  keeps_members = true

  fn rules(before: State, after: State, edit tx: Tx) {
    State { exercises } = after  // A new table won't compile until it's listed here.

    by_trainer = exercises.all_changes(before.exercises, (_, was, now) => match (was, now) {
      (some(earlier), some(later)) => earlier.owner == later.owner
      (some(row), none) | (none, some(row)) => row.owner == tx.user_id
      (none, none) => true
    })

    tx.guard_rule("only its trainer creates or deletes an exercise, and keeps it", by_trainer)

    is_fair = exercises.all_changes(before.exercises, (_, was, now) => {
      (some(earlier), some(later)) = (was, now) else return true
      reader = private_rows.read_as(earlier.owner)
      (some(old_one), some(new_one)) = (earlier.read(reader), later.read(reader)) else return false
      keeps_the_past(old_one, new_one) and is_theirs_to_change(old_one, new_one, tx.user_id, tx.now)
    })

    tx.guard_rule(
      "an exercise goes forward an hour at a time, and each plans their own round",
      is_fair,
    )

    within_limit = exercises.all_changes(before.exercises, (_, _, now) => {
      stored = now else return true
      exercise = stored.read(private_rows.read_as(stored.owner)) else return false
      exercise.members()
        .all(member => exercises.count_by(it => it.team, member) <= max_exercises_per_member)
    })

    tx.guard_rule(
      "a member is in at most 200 exercises",
      within_limit,
      message: "You're in 200 exercises already. Leave or delete one first.",
    )
  }
}

fn keeps_the_past(was: Exercise, now: Exercise) -> Bool {
  minutes_played = now.storm.census.minute - was.storm.census.minute
  if minutes_played == 0 {
    return now.storm.log == was.storm.log and now.storm.census.parties == was.storm.census.parties
  }

  minutes_played == 60 and now.storm.log.first_items(was.storm.log.size) == was.storm.log[..]
}

// Playing an hour shortens everyone's round. Otherwise a seat is changed only by its holder, or
// emptied by the trainer.
fn is_theirs_to_change(was: Exercise, now: Exercise, user_id: Str, time: Moment) -> Bool {
  is_trainer = user_id == was.trainer
  if now.storm.census.minute != was.storm.census.minute {
    return if was.next_hour_at is some(due) { due <= time } else { is_trainer }
  }

  if now.next_hour_at != was.next_hour_at { return false }
  if now.seats.size < was.seats.size { return false }
  for at, seat in now.seats {
    earlier = was.seats.get(at) else none
    is_own = [earlier, seat].all(each => each is none or each?.member == user_id)
    if not (seat == earlier or is_own or (seat is none and is_trainer)) { return false }
  }

  true
}
