import ./samples { exercise_of, family, megaphone, played }

test "a report tells what happened in its own hour" {
  exercise = exercise_of(played([family(0, 1), family(1, 1)], [[megaphone(0)]], 2))
  expect report(exercise, 1).events.map(line => "{line.minute}: {line.text}") == [
    "0: Bo calls the warning through Shore.",
    "10: Family 0's household in Shore leaves home.",
    "10: Family 1's household in Shore leaves home.",
    "30: Family 0's household in Shore is safe in School.",
    "30: Family 1's household in Shore finds no room at School.",
  ]
  expect report(exercise, 2).events == [
    Line { minute: 0, kind: "flood", household: none, text: "Water covers the shore path." },
    Line {
      minute: 10,
      kind: "sheltered",
      household: some(1),
      text: "Family 1's household in Shore is safe in Madrasa.",
    },
  ]
}

test "a volunteer who has left the team isn't named" {
  var exercise = exercise_of(played([], [[megaphone(0)]], 1))
  exercise.vacate(0)
  expect report(exercise, 1).events[0].text == "Volunteer 0 calls the warning through Shore."
}
