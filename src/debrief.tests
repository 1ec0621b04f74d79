import ./random_storms
import ./rounds { Stop }
import ./samples {
  escort, exercise_of, family, frail_family, megaphone, played, visit, waits, walk,
}
import ./storm_hour { play_hour }
import ./workshops { team_workshop, workshop }

fn debrief_of(households: [Household], round: List<Stop>) -> Debrief {
  debrief(exercise_of(played(households, [round], 8)))
}

fn Stayer.lessons(self) -> List<Text> { @would_have_left_with.map(lesson => lesson.text) }

test "the debrief says who reached shelter, when they left and whom they followed" {
  told = debrief_of([family(0, 1), Household { ..family(1, 3), trusts: [0] }], [megaphone(0)])
  expect told.residents == Headcount { at_home: 0, on_path: 0, in_shelter: 6 }
  expect told.reached_shelter.map(each => each.shelter) == [2, 3]
  expect told.reached_shelter[1].left == Departure {
    at: Time { hour: 1, minute: 20 },
    weighing: Weighing { warning: 1, neighbors: 2, doubt: 3, livestock: 0, relatives: 0 },
    followed: [0],
  }
}

test "the debrief says why each household stayed, and what would have changed its mind" {
  households = [
    Household { ..family(0, 1), is_outlying: true },
    Household { ..family(1, 4), trusts: [0], livestock: :cattle },
    frail_family(2, 1),
    family(3, 2),
  ]
  stayed = debrief_of(households, [megaphone(0)] + waits(12) + [megaphone(0)]).stayed
  expect stayed.map(each => each.reason)
    == [:never_warned, :not_persuaded, :no_escort, :persuaded_too_late]
  expect stayed.all(each => each.last_chance == Time { hour: 2, minute: 50 })
  expect stayed[0].lessons() == ["a warning at the door at 1 flag"]
  expect stayed[1].lessons() == [
    "a warning at the door at 1 flag, and getting its cattle onto high ground, and seeing Family 0's household leave",
  ]
  expect stayed[2].lessons() == ["an escort for a grandmother"]
}

test "the debrief says whether the relatives that a household waited for had left" {
  var union = samples.small_union()
  union.paths[3].floods_in = none
  households = [
    Household { ..family(0, 4), relatives: some(1) },
    Household { ..family(1, 4), village: 1 },
  ]
  (relatives_warned, lesson) = each(
    (true, "word that Family 1's household in Market had left"),
    (false, "Family 1's household in Market leaving first, with word of it"),
  )

  // Both are visited after the phones have failed.
  var storm = Storm(union, households)
  var plans = [waits(30) + [visit(0)] + if relatives_warned { [visit(1)] } else { waits(1) }]
  _ = storm.add_volunteer(0)
  for _ in 0..8 { play_hour(edit storm, edit plans) }
  expect debrief(exercise_of(storm)).stayed[0].lessons() == [lesson]
}

fn Debrief.about(self, id: HouseholdId) -> Stayer {
  @stayed.first_where(each => each.household.id == id) else panic("that household stayed")
}

fn at(hour: Int, minute: Int) -> Time { Time { hour, minute } }

fn visits(first: Int, last: Int) -> List<Stop> {
  List.filled_by(last - first + 1, i => visit(HouseholdId(first + i)))
}

test "a last chance leaves time to get past the floods, and its lesson gets the family to shelter" {
  told = debrief(workshop(4, []))
  stayers = [told.about(1), told.about(2), told.about(3), told.about(12)]
  expect stayers.map(each => each.last_chance) == [at(5, 10), at(4, 50), at(4, 50), at(8, 50)]
  expect stayers.all(each => each.reason is :never_warned)
  expect told.about(1).lessons().has("a megaphone warning at 2 flags")

  replayed = workshop(4, [(1, [walk(0)]), (5, [megaphone(0)])]).storm
  expect replayed.log.has(Event { minute: 250, what: :left(1, 0) })  // That's 5:10.
  expect replayed.log.has(Event { minute: 310, what: :sheltered(1, 7) })
}

test "a last chance leaves time to arrive by landfall, even at an escort's pace" {
  told = debrief(workshop(3, []))
  expect told.about(13).last_chance == at(8, 50)
  expect told.about(14).last_chance == at(8, 40)
}

test "a last chance leaves time to be turned away from a full shelter" {
  told = debrief(workshop(10, [(1, [walk(0)]), (3, visits(0, 8))])).about(7)
  expect told.last_chance == at(6, 30)
  expect told.reason == :not_persuaded
}

test "those who really came in the same turn get the room, and a lesson has its own turn's flags" {
  exercise = workshop(5, [(1, [walk(0)]), (3, visits(0, 5) + [walk(2)]), (6, visits(6, 8))])
  told = debrief(exercise).about(6)
  expect told.last_chance == at(6, 0)
  expect told.reason == :persuaded_too_late
  expect told.lessons()
    == ["a warning at the door at 2 flags, and an escort for an elderly grandmother"]
}

test "a last chance leaves time to follow the directions that were heard at home" {
  told = debrief(workshop(4, [(1, [visit(12, :warning, 8)])]))
  expect told.about(12).last_chance == at(8, 30) and told.about(13).last_chance == at(8, 50)
}

test "a last chance allows for a megaphone that would send the household too far on its way" {
  (shelter, last): (PlaceId?, Time) = each((some(8), at(7, 40)), (none, at(7, 50)))
  told = debrief(workshop(4, [(8, waits(2) + [megaphone(4, shelter)])]))
  expect told.about(8).last_chance == last
}

test "directions in the turn of a last chance come too late to spoil it" {
  (turns, last) = each((5, at(8, 50)), (4, at(8, 40)))
  told = debrief(workshop(4, [(8, waits(turns) + [visit(12, :warning, 8)])]))
  expect told.about(12).last_chance == last
}

fn Stayer.chances(self) -> (Time, Time?) { (@last_chance, @last_chance_without_directions) }

// All day, one volunteer in Hatkhola and one in Uttar Para each call directions to the other's
// shelter.
fn with_clashing_directions(seed: u32) -> Debrief {
  team = [megaphone(4, 8), megaphone(5, 7)].map(
    call => List.filled_by(8, i => (i + 1, List.filled(6, call)))
  )
  debrief(team_workshop(seed, team))
}

test "a last chance without directions is shown where it's later, or no turn works with them" {
  told = with_clashing_directions(3)
  expect told.about(17).chances() == (at(1, 20), some(at(8, 50)))
  expect told.about(0).chances() == (at(4, 50), some(at(7, 10)))
  expect told.about(12).chances() == (at(8, 50), some(at(8, 50)))
  expect told.about(14).chances() == (at(8, 40), some(at(8, 40)))
  expect told.about(3).chances() == (at(3, 50), none)
  expect told.about(15).chances() == (at(8, 50), none)
}

test "a household that directions left with no lesson is shown to have had time without them" {
  told = with_clashing_directions(10)
  expect told.about(15).chances() == (at(1, 20), some(at(8, 50)))
  expect told.about(15).lessons().is_empty() and not told.about(15).no_turn_works
  expect told.about(17).chances() == (at(1, 20), some(at(8, 40)))
}

test "directions at one door cost only that household time" {
  told = debrief(workshop(4, [(1, [visit(12, :warning, 8)])]))
  expect told.about(12).chances() == (at(8, 30), some(at(8, 50)))
  expect told.about(13).chances() == (at(8, 50), none)
}

test "with no rounds, a turn works for every household, and directions cost none of them time" {
  for told in debrief(workshop(4, [])).stayed {
    expect told.last_chance_without_directions is none and not told.no_turn_works
  }
}

test "there's no last chance without directions where they helped" {
  told = debrief(workshop(10, [(1, [walk(0)]), (3, visits(0, 8) + [megaphone(2, 7)])]))
  expect told.about(7).chances() == (at(6, 50), none)
}

test "a household that's first warned after its last chance was warned too late" {
  told = debrief(workshop(4, [(1, [walk(1)]), (5, [visit(3)])]))
  expect told.about(3).reason == :warned_too_late
  expect told.about(3).last_chance == at(4, 50) and told.about(3).weighing.warning == 0
  expect told.about(4).reason == :never_warned and told.about(5).reason == :never_warned
}

test "a warning in the turn of the last chance is too late, and one in the turn before isn't" {
  (turns, reason, warning) = each((5, Reason.warned_too_late, 0), (4, Reason.not_persuaded, 4))
  told = debrief(workshop(4, [(1, [walk(1)]), (4, waits(turns) + [visit(3)])])).about(3)
  expect told.reason == reason and told.weighing.warning == warning
}

test "the debrief says where a stranded household was sent, and where it could have been" {
  told = debrief(workshop(5, [
    (1, [walk(0)]),
    (3, visits(0, 2) + [walk(2)]),
    (5, [visit(7), visit(6), escort(6, 6)]),
  ]))
  stranded = told.on_path.first_where(each => each.household.id == 6) else panic("it's stranded")
  expect stranded.directed_to == 6 and stranded.would_have_reached == [7, 8]
}

test "directions would have saved a stranded household only if there was still a way" {
  (seed, hour, place, shelters): (u32, Int, PlaceId, List<PlaceId>) =
    each((40, 4, 1, [7, 8]), (4, 5, 3, []))
  told = debrief(workshop(seed, [(1, [walk(0)]), (hour, waits(4) + [megaphone(0)])]))
  expect told.on_path.map(each => each.household.id) == [0, 1]
  for stranded in told.on_path {
    expect stranded.is_stranded and stranded.leg.to == place and stranded.directed_to is none
    expect stranded.would_have_reached == shelters
  }
}

test "the debrief counts what each volunteer did" {
  shelter: PlaceId? = each(none, some(3))
  round: List<Stop> = [
    megaphone(0, shelter),
    escort(1, shelter),
    visit(1, :warning, shelter),
    escort(0, shelter),
  ]
  [effort] =
    debrief_of([frail_family(0, 1), frail_family(1, 6)], round).volunteers else panic("there's one")
  expect effort
    == Effort { id: 0, name: "Bo", megaphones: 1, visits: 1, escorts: 1, is_in_shelter: true }
}

test "the debrief accounts for every resident once" (seed: u32) {
  storm = random_storms.random_storm(seed)
  told = debrief(exercise_of(storm))
  groups = [
    told.stayed.map(each => each.household),
    told.on_path.map(each => each.household),
    told.reached_shelter.map(each => each.household),
  ]
  expect groups.flat_map(group => group.map(each => each.id)).sorted()
    == storm.census.parties.map(party => party.household.id)
  expect groups.map(group => group.sum(each => each.residents))
    == [told.residents.at_home, told.residents.on_path, told.residents.in_shelter]
  expect told.reached_shelter.all(each => each.left.weighing.shortfall() == 0)
  expect told.stayed.all(each => each.lessons().all(text => not text.is_empty()))
}

// Plays a turn with an extra volunteer for each part of the lesson, and returns whether the
// household then sets out. Volunteers can't make others leave, so that news is put in by hand.
fn Lesson.works(
  self,
  household: Household,
  take storm: Storm,
  take plans: List<List<Stop>>,
) -> Bool {
  var stops = List<Stop>(), news = List<Happening>()
  for remedy in @remedies {
    match remedy {
      :megaphone => stops.push(megaphone(household.village))
      :warning_visit => stops.push(visit(household.id))
      :livestock_moved => stops.push(visit(household.id, :livestock))
      :word_of_relatives if @text.contains("leaving first") =>
        news.push(:told_relatives_left(0, household.id))
      :word_of_relatives => stops.push(visit(household.id, :relatives))
      :neighbor_leaving(neighbor) => news.push(:left(neighbor.household, household.village))
    }
  }

  if @needs_escort { stops.push(escort(household.id)) }
  for stop in stops {
    _ = storm.add_volunteer(household.village)
    plans.push([stop])
  }

  minute = storm.census.minute
  storm.play_turn(edit plans)
  var census = copy storm.census, log = storm.log + news.map(what => Event { minute, what })
  journeys.set_out(edit census, edit log)
  census.party(household.id).whereabouts is not :home
}

test "when a storm is replayed with any of the debrief's lessons, that household leaves" (
  seed: u32,
) {
  for told in debrief(exercise_of(random_storms.random_storm(seed))).stayed {
    last = (told.last_chance.hour - 1) * 60 + told.last_chance.minute
    (storm, plans) = random_storms.random_storm_until(seed, last - 10)
    household = storm.census.party(told.household.id).household
    expect not told.would_have_left_with.is_empty()
    for lesson in told.would_have_left_with { expect lesson.works(household, storm, plans) }

    nothing = Lesson { remedies: [], needs_escort: false, text: "" }
    expect not nothing.works(household, storm, plans)
  }
}
