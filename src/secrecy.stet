// Proves that what the team is sent doesn't depend on what's hidden from it. Nothing calls this
// code. A new reply that's made from an exercise needs a proof here too.
import ./board
import ./census { Census, Party }
import ./events { Event }
import ./exercise { Exercise }
import ./exercise_routes
import ./hour_routes
import ./household { Household, HouseholdId }
import ./report
import ./rounds { Stop }
import ./union { Footpath, Union }

// The two differ at most in their seed, their code, floods that are more than an hour ahead, and
// the minds of households that nobody has called on.
pub spec fn differ_only_in_secrets(one: Exercise, other: Exercise) -> Bool {
  identical(other, Exercise { ..one, seed: other.seed, code: other.code, storm: other.storm })
    and one.storm.log == other.storm.log
    and look_alike(one.storm.census, other.storm.census, one.storm.log)
}

spec fn look_alike(one: Census, other: Census, log: [Event]) -> Bool {
  one.minute == other.minute
    and one.posts == other.posts
    and other.union == Union { ..one.union, paths: other.union.paths }
    and one.union.paths.size == other.union.paths.size
    and one.parties.size == other.parties.size
    and (every at, path in one.union.paths {
      paths_look_alike(path, other.union.paths[at], one.minute)
    })
    and every at, party in one.parties { parties_look_alike(party, other.parties[at], log) }
}

spec fn paths_look_alike(one: Footpath, other: Footpath, minute: Int) -> Bool {
  other == Footpath { ..one, floods_in: other.floods_in }
    and (one == other or (is_dry_next_hour(one, minute) and is_dry_next_hour(other, minute)))
}

spec fn is_dry_next_hour(path: Footpath, minute: Int) -> Bool {
  if path.floods_in is some(hour) { (hour - 1) * 60 > minute + 60 }
}

pub spec fn parties_look_alike(one: Party, other: Party, log: [Event]) -> Bool {
  Household { doubt, trusts, relatives, .. } = other.household
  one.whereabouts == other.whereabouts
    and other.household == Household { ..one.household, doubt, trusts, relatives }
    and (one == other or every event in log { not is_call_on(one.household.id, event) })
}

spec fn is_call_on(household: HouseholdId, event: Event) -> Bool {
  match event.what {
    :warned(_, id) | :livestock_moved(_, id) | :told_relatives_left(_, id) => id == household
    :had_no_word(_, id) | :offered_escort(_, id) | :escort_unused(_, id) => id == household
    else => false
  }
}

pub proof fn the_list_keeps_secrets(id: Str, one: Exercise, other: Exercise) {
  require differ_only_in_secrets(one, other)

  claim exercise_routes.summary(id, one) == exercise_routes.summary(id, other)
}

pub proof fn the_board_keeps_secrets(id: Str, one: Exercise, other: Exercise) {
  require differ_only_in_secrets(one, other)
  require board.board(id, one) returns _, board.board(id, other) returns _

  claim board.board(id, one) == board.board(id, other)

  board.boards_agree(id, one, other)
}

type Outcome<T, E> = replied(T) | refused(E)

fn outcome<T, E>(reply: fn() -> T fails E) -> Outcome<T, E> {
  :replied(reply() catch refusal { return :refused(refusal) })
}

pub fn reports_keep_secrets(one: Exercise, other: Exercise, hour: Int) -> ProofOnly<Bool>
    fails nothing {
  proved require differ_only_in_secrets(one, other)

  claim result

  first = outcome(() => hour_routes.report_on(one, hour))
  second = outcome(() => hour_routes.report_on(other, hour))
  if first is :replied(_) {
    proof report.reports_agree(one, other, hour)
  }

  proof_only(identical(first, second))
}

pub fn planning_keeps_secrets(
  one: Exercise,
  other: Exercise,
  hour: Int,
  stops: [Stop],
) -> ProofOnly<Bool> fails nothing {
  proved require differ_only_in_secrets(one, other)

  claim result

  first = outcome(() => hour_routes.check_round(one, hour, stops))
  second = outcome(() => hour_routes.check_round(other, hour, stops))
  proof_only(identical(first, second))
}

pub fn joining_keeps_secrets(
  edit one: Exercise,
  edit other: Exercise,
  member: Str,
  name: Str,
) -> ProofOnly<Bool> fails nothing {
  proved require differ_only_in_secrets(one, other)

  claim result

  first = outcome(() => one.enroll(member, name))
  second = outcome(() => other.enroll(member, name))
  proof_only(identical(first, second))
}
