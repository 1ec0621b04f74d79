// The stored data, and the rules that every change to it follows.
import server/private_rows { Private }
import server/saved_state { Tx }
import server/store
import ./exercise { Exercise }

const max_exercises_per_trainer = 100

pub data ExerciseIndexes { trainer: store.Index<Text> }

pub ExerciseIndexes is store.Indexes<Text, Private<Exercise>> {
  fn add_keys(edit self, _id: Text, stored: Private<Exercise>) { @trainer.add(stored.owner) }
}

// An exercise's owner is its trainer. Handlers can look inside one only through access.stet.
pub type State {
  pub exercises: store.Table<Text, Private<Exercise>, store.InMemory, ExerciseIndexes> =
    store.Table(),
}

pub State is store.Tables

pub const database = saved_state.Database<State>.new()

pub fn State.save(edit self, id: Str, take exercise: Exercise) {
  trainer = exercise.trainer
  @exercises.put(id, Private(trainer, exercise))
}

// Deletes a removed member's exercises. The library calls it as that member.
pub fn State.remove_member(edit self, edit tx: Tx, _member_id: Str) {
  State { exercises: _ } = self  // A new table won't compile until it's listed here.
  for id in @exercises.all_with_key(it => it.trainer, tx.user_id).keys() { @exercises.remove(id) }
}

pub State is saved_state.Stored {
  keeps_members = true

  fn rules(before: State, after: State, edit tx: Tx) {
    State { exercises } = after  // A new table won't compile until it's listed here.

    by_trainer = exercises.all_changes(before.exercises, (_, was, now) => match (was, now) {
      (some(earlier), some(later)) => earlier.owner == later.owner
      (some(row), none) | (none, some(row)) => row.owner == tx.user_id
      (none, none) => true
    })

    tx.guard_rule("only its trainer creates or deletes an exercise, and keeps it", by_trainer)

    tx.guard_rule(
      "a trainer has at most 100 exercises",
      exercises.count_by(it => it.trainer, tx.user_id) <= max_exercises_per_trainer,
      message: "You have too many exercises. Delete an old one first.",
    )
  }
}
