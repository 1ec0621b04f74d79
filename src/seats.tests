import ./samples { escort, exercise_of, frail_family, played, visit, walk }

test "an exercise enrolls 50 volunteers, counting those who have left" {
  var exercise = Exercise("Drill", "ann", "code", 1, 3)
  for number in 0..50 {
    expect exercise.enroll("{number}", "Bo") == VolunteerId(number)
  }

  exercise.vacate(0)
  expect exercise.enroll("cy", "Cy") fails :team_full
  expect exercise.enroll("0", "Bo") == 0
}

test "a volunteer who leaves the team on the way still brings their household to shelter" {
  var exercise = exercise_of(played([frail_family(0, 3)], [[visit(0), escort(0)]], 1))
  expect exercise.storm.census.party(0).whereabouts is :on_path(_)
  exercise.vacate(0)
  exercise.play_hour(Moment.epoch())
  expect exercise.storm.census.party(0).whereabouts == :in_shelter(2)
  expect exercise.storm.census.post(0) == :at(2)
}

test "a volunteer who leaves and comes back while escorting isn't in two places at once" {
  var exercise = exercise_of(played([frail_family(0, 3)], [], 0))
  bo = exercise.enroll("bo", "Bo")
  exercise.plan(bo, [visit(0), escort(0)])
  exercise.play_hour(Moment.epoch())
  exercise.vacate(bo)
  _ = exercise.enroll("bo", "Bo")
  expect exercise.storm.census.posts == [:escorting(0)]
}

type Person = bo | cy | dee
type Step = join_or_leave(Person) | walk_to_the_sea(Person) | play | hold_as_in_an_old_save(Person)

test "however people come and go, each is one volunteer, who moves only as an hour is played" (
  steps: List<Step>,
) {
  var exercise = Exercise("Drill", "ann", "code", 1, 3), joined = List<Person>()
  for step in steps {
    if exercise.hour() is none { break }
    var posts = copy exercise.storm.census.posts
    match step {
      :join_or_leave(person) => if exercise.volunteer_for(person.name) is some(id) {
        exercise.vacate(id)
      } else {
        if not joined.has(person) {
          joined.push(person)
          posts.push(:at(exercise.office))
        }

        id = exercise.enroll(person.name, person.name)
        expect joined.get(Int(id)) == person and exercise.volunteer_for(person.name) == id
      }
      :walk_to_the_sea(person) =>
        exercise.plan(exercise.volunteer_for(person.name) else continue, [walk(0)])
      :play => exercise.play_hour(Moment.epoch())
      :hold_as_in_an_old_save(person) => if exercise.volunteer_for(person.name) is not none {
        _ = exercise.enrolled_as.swap_remove(person.name)
      }
    }

    expect exercise.seats.size == joined.size
    if step is not :play { expect exercise.storm.census.posts == posts }
  }
}
