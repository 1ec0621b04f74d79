// The stored data, and the rules that every change to it follows.
import server/private_rows { Private }
import server/saved_state { Tx }
import server/store
import ./access
import ./changes
import ./exercise { Exercise }

const max_exercises_per_member = 200

// `team` finds an exercise by its trainer or by any of its volunteers.
pub data ExerciseIndexes { team: store.Index<Text>, due: store.Due }

pub ExerciseIndexes is store.Indexes<Text, Private<Exercise>> {
  fn add_keys(edit self, _id: Text, stored: Private<Exercise>) {
    for member in stored.read_for_index(@team).members() { @team.add(member) }
    @due.add(stored.read_for_index(@due).next_hour_at)
  }
}

// An exercise's owner is its trainer. Handlers can look inside one only through access.stet.
pub type State {
  pub exercises: store.Table<Text, Private<Exercise>, store.InMemory, ExerciseIndexes> =
    store.Table(),
}

pub State is store.Tables

pub const database = saved_state.Database<State>.new()

// Unlike `save`, this never replaces an exercise.
pub fn State.add(edit self, id: Str, take exercise: Exercise) {
  trainer = exercise.trainer
  @exercises.insert(id, Private(trainer, exercise))
}

pub fn State.save(edit self, id: Str, take exercise: Exercise) {
  trainer = exercise.trainer
  @exercises.put(id, Private(trainer, exercise))
}

// Deletes a removed member's own exercises, and empties their seats in others. The library calls
// it as that member.
pub fn State.remove_member(edit self, edit tx: Tx, _member_id: Str) {
  State { exercises: _ } = self  // A new table won't compile until it's listed here.
  viewer = access.writer_for(tx)
  for id in access.exercise_ids(self, viewer) {
    invariant every key: Text {
      lost_at_most(viewer.member, (old @exercises).row(key), @exercises.row(key))
    }

    @withdraw(viewer, id)
  }
}

fn State.withdraw(edit self, viewer: access.Viewer, id: Str) {
  claim @exercises.differs_only_at(old @exercises, id)
  claim lost_at_most(viewer.member, (old @exercises).row(id), @exercises.row(id))

  var exercise = access.team_exercise(self, viewer, id)
  if exercise.trainer == viewer.member {
    @exercises.remove(id)
  } else {
    exercise.vacate(exercise.volunteer_for(viewer.member) else panic("they're in the team"))
    @save(id, exercise)
  }
}

// The row is as it was, but for the member's own exercise or seats, and the record of those seats.
spec fn lost_at_most(member: Str, was: Private<Exercise>?, now: Private<Exercise>?) -> Bool {
  old_row = was else return now is none
  new_row = now else return old_row.owner == member
  (earlier, later) = (opened(old_row), opened(new_row))
  new_row.owner == old_row.owner
    and identical(later, Exercise { ..earlier, seats: later.seats, enrolled_as: later.enrolled_as })
    and changes.only_records_holders(earlier, later)
    and changes.remembers_who_left(earlier, later)
    and later.seats.size == earlier.seats.size
    and every at, seat in later.seats {
      seat == earlier.seats[at] or (seat is none and earlier.seats[at]?.member == member)
    }
}

pub State is saved_state.Stored {
  keeps_members = true

  fn rules(before: State, after: State, edit tx: Tx) {
    State { exercises } = after  // A new table won't compile until it's listed here.

    by_trainer = exercises.all_changes(before.exercises, (_, was, now) => match (was, now) {
      (some(earlier), some(later)) => earlier.owner == later.owner
      (some(row), none) => row.owner == tx.user_id
      (none, some(row)) => row.owner == tx.user_id and opened(row).trainer == tx.user_id
      (none, none) => true
    })

    kept_by_trainer =
      tx.keeps_rule("only its trainer creates or deletes an exercise, and keeps it", by_trainer)
    proved require kept_by_trainer

    starts_unplayed = exercises.all_changes(before.exercises, (_, was, now) => {
      (none, some(row)) = (was, now) else return true
      changes.is_unplayed(opened(row))
    })

    kept_starts_unplayed =
      tx.keeps_rule("a new exercise has no past and no volunteers", starts_unplayed)
    proved require kept_starts_unplayed

    same_setting = all_edits(before, after, changes.keeps_its_setting)
    kept_same_setting =
      tx.keeps_rule("an exercise keeps its union, its households and its pace", same_setting)
    proved require kept_same_setting

    same_past = all_edits(before, after, changes.keeps_the_past)
    kept_same_past = tx.keeps_rule("an exercise only goes forward, an hour at a time", same_past)
    proved require kept_same_past

    on_time =
      all_edits(before, after, (was, now) => changes.keeps_its_pace(was, now, tx.user_id, tx.now))
    kept_on_time = tx.keeps_rule("an hour is played by the trainer, or on its own day", on_time)
    proved require kept_on_time

    same_code = all_edits(before, after, (was, now) => changes.keeps_its_code(was, now, tx.user_id))
    kept_same_code = tx.keeps_rule("only the trainer changes the invitation's code", same_code)
    proved require kept_same_code

    own_seat =
      all_edits(before, after, (was, now) => changes.keeps_others_seats(was, now, tx.user_id))
    kept_own_seat =
      tx.keeps_rule("nobody else takes a volunteer's seat or plans their round", own_seat)
    proved require kept_own_seat

    one_seat =
      all_edits(before, after, (was, now) => changes.keeps_one_seat_each(was, now, tx.user_id))
    kept_one_seat = tx.keeps_rule("a member is only ever one of an exercise's volunteers", one_seat)
    proved require kept_one_seat

    remembered = all_edits(before, after, changes.remembers_who_left)
    kept_remembered = tx.keeps_rule("a seat is kept for whoever leaves it", remembered)
    proved require kept_remembered

    within_limit = exercises.all_changes(before.exercises, (_, _, now) => {
      stored = now else return true
      opened(stored)
        .members()
        .all(member => exercises.count_by(it => it.team, member) <= max_exercises_per_member)
    })

    tx.guard_rule(
      "a member is in at most 200 exercises",
      within_limit,
      message: "You're in 200 exercises already. Leave or delete one first.",
    )
  }
}

// Returns whether `rule` allows the change to each exercise that's in both states.
inline fn all_edits(before: State, after: State, rule: fn(Exercise, Exercise) -> Bool) -> Bool {
  after.exercises.all_changes(before.exercises, (_, was, now) => {
    (some(earlier), some(later)) = (was, now) else return true
    rule(opened(earlier), opened(later))
  })
}

fn opened(stored: Private<Exercise>) -> read Exercise {
  stored.read(private_rows.read_as(stored.owner)) else panic("a row's owner can read it")
}
