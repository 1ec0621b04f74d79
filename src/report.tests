import ./rounds { Stop }
import ./samples { escort, exercise_of, family, frail_family, megaphone, played, visit }

test "a report tells what happened in its own hour" {
  exercise = exercise_of(played([family(0, 1), family(1, 1)], [[megaphone(0)]], 2))
  expect report(exercise, 1).events.map(line => "{line.minute}: {line.text}") == [
    "0: Bo calls the warning through Shore.",
    "10: Family 0's household in Shore leaves home.",
    "10: Family 1's household in Shore leaves home.",
    "30: Family 0's household in Shore is safe in School.",
    "30: Family 1's household in Shore finds no room at School.",
  ]
  expect report(exercise, 2).events == [
    Line { minute: 0, kind: "flood", household: none, text: "Water covers the shore path." },
    Line {
      minute: 10,
      kind: "sheltered",
      household: some(1),
      text: "Family 1's household in Shore is safe in Madrasa.",
    },
  ]
}

test "a volunteer who has left the team isn't named" {
  var exercise = exercise_of(played([], [[megaphone(0)]], 1))
  exercise.vacate(0)
  expect report(exercise, 1).events[0].text == "Volunteer 0 calls the warning through Shore."
}

test "a stop that gives directions says so on its own line, and one that's skipped gives none" {
  round: List<Stop> = [
    megaphone(0, 2),
    visit(0, :warning, 3),
    visit(1, :relatives, 3),
    escort(1, 2),
  ]
  lines = report(exercise_of(played([family(0, 1), frail_family(1, 6)], [round], 1)), 1).events
  expect lines.map(line => (line.kind[..], line.shelter)) == [
    ("megaphone", some(2)),
    ("left", none),
    ("not_needed", none),
    ("had_no_word", some(3)),
    ("offered_escort", some(2)),
    ("escort_unused", none),
    ("sheltered", none),
  ]
  expect lines[0].text == "Bo calls the warning through Shore. The directions are to School."
}
