// The stored data, and the rules that every change to it follows.
import server/private_rows { Private }
import server/saved_state { Tx }
import server/store
import ./access
import ./changes
import ./exercise { Exercise }

const max_exercises_per_member = 200

// `team` finds an exercise by its trainer or by any of its volunteers.
pub data ExerciseIndexes { team: store.Index<Text>, due: store.Due }

pub ExerciseIndexes is store.Indexes<Text, Private<Exercise>> {
  fn add_keys(edit self, _id: Text, stored: Private<Exercise>) {
    for member in stored.read_for_index(@team).members() { @team.add(member) }
    @due.add(stored.read_for_index(@due).next_hour_at)
  }
}

// An exercise's owner is its trainer. Handlers can look inside one only through access.stet.
pub type State {
  pub exercises: store.Table<Text, Private<Exercise>, store.InMemory, ExerciseIndexes> =
    store.Table(),
}

pub State is store.Tables

pub const database = saved_state.Database<State>.new()

pub fn State.save(edit self, id: Str, take exercise: Exercise) {
  trainer = exercise.trainer
  @exercises.put(id, Private(trainer, exercise))
}

// Deletes a removed member's own exercises, and empties their seats in others. The library calls
// it as that member.
pub fn State.remove_member(edit self, edit tx: Tx, _member_id: Str) {
  State { exercises: _ } = self  // A new table won't compile until it's listed here.
  viewer = access.writer_for(tx)
  for id in access.exercise_ids(self, viewer) {
    var exercise = access.team_exercise(self, viewer, id)
    if exercise.trainer == viewer.member {
      @exercises.remove(id)
    } else {
      exercise.vacate(exercise.volunteer_for(viewer.member) else panic("they're in the team"))
      @save(id, exercise)
    }
  }
}

pub State is saved_state.Stored {
  keeps_members = true

  fn rules(before: State, after: State, edit tx: Tx) {
    State { exercises } = after  // A new table won't compile until it's listed here.

    by_trainer = exercises.all_changes(before.exercises, (_, was, now) => match (was, now) {
      (some(earlier), some(later)) => earlier.owner == later.owner
      (some(row), none) | (none, some(row)) => row.owner == tx.user_id
      (none, none) => true
    })

    tx.guard_rule("only its trainer creates or deletes an exercise, and keeps it", by_trainer)

    starts_unplayed = exercises.all_changes(before.exercises, (_, was, now) => {
      (none, some(row)) = (was, now) else return true
      changes.is_unplayed(opened(row))
    })

    tx.guard_rule("a new exercise has no past and no volunteers", starts_unplayed)

    same_setting = all_edits(before, after, changes.keeps_its_setting)
    tx.guard_rule("an exercise keeps its union, its households and its pace", same_setting)

    same_past = all_edits(before, after, changes.keeps_the_past)
    tx.guard_rule("an exercise only goes forward, an hour at a time", same_past)

    on_time =
      all_edits(before, after, (was, now) => changes.keeps_its_pace(was, now, tx.user_id, tx.now))
    tx.guard_rule("an hour is played by the trainer, or on its own day", on_time)

    same_code = all_edits(before, after, (was, now) => changes.keeps_its_code(was, now, tx.user_id))
    tx.guard_rule("only the trainer changes the invitation's code", same_code)

    own_seat =
      all_edits(before, after, (was, now) => changes.keeps_others_seats(was, now, tx.user_id))
    tx.guard_rule("nobody else takes a volunteer's seat or plans their round", own_seat)

    within_limit = exercises.all_changes(before.exercises, (_, _, now) => {
      stored = now else return true
      opened(stored)
        .members()
        .all(member => exercises.count_by(it => it.team, member) <= max_exercises_per_member)
    })

    tx.guard_rule(
      "a member is in at most 200 exercises",
      within_limit,
      message: "You're in 200 exercises already. Leave or delete one first.",
    )
  }
}

// Returns whether `rule` allows the change to each exercise that's in both states.
inline fn all_edits(before: State, after: State, rule: fn(Exercise, Exercise) -> Bool) -> Bool {
  after.exercises.all_changes(before.exercises, (_, was, now) => {
    (some(earlier), some(later)) = (was, now) else return true
    rule(opened(earlier), opened(later))
  })
}

fn opened(stored: Private<Exercise>) -> read Exercise {
  stored.read(private_rows.read_as(stored.owner)) else panic("a row's owner can read it")
}
