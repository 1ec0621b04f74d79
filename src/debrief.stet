// The trainer's account of a finished storm.
import json { Json }
import ./board { PlaceView }
import ./census { Census, Headcount, Leg }
import ./chances
import ./events { Event, Happening, VolunteerId }
import ./exercise { Exercise }
import ./hindsight { Remedy, known_before }
import ./household { Household, HouseholdId }
import ./invent { Seed }
import ./journeys
import ./mind { Weighing, is_persuaded, mind_of }
import ./report { household_name }
import ./storm { Storm }
import ./storm_time { Minute, Time, hour_of, time_of, turn_minutes }
import ./union { PlaceId }

// Each household is in one of `reached_shelter`, `on_path` and `stayed`.
pub data Debrief is Json {
  seed: Seed,
  residents: Headcount,
  shelters: List<PlaceView>,
  reached_shelter: List<Sheltered>,
  on_path: List<Caught>,
  stayed: List<Stayer>,
  volunteers: List<Effort>,
}

pub data Who { id: HouseholdId, name: Text, residents: Int }

// `weighing` is as it stood when the household left, and `followed` is the trusted neighbors that
// it had seen go.
pub data Departure { at: Time, weighing: Weighing, followed: List<HouseholdId> }

pub data Sheltered { household: Who, left: Departure, shelter: PlaceId }

// A household that isn't stranded was still walking at landfall. `would_have_reached` has the
// shelters that would have let it in, had it been directed there as it left.
pub data Caught {
  household: Who,
  left: Departure,
  leg: Leg,
  is_stranded: Bool,
  turned_away_from: List<PlaceId>,
  directed_to: PlaceId?,
  would_have_reached: List<PlaceId>,
}

pub type Reason = never_warned | warned_too_late | not_persuaded | persuaded_too_late | no_escort

// `weighing` is as it stood at the household's last chance to leave. Any one of
// `would_have_left_with` would have been enough. If `no_turn_works`, leaving then wouldn't have got
// it to shelter.
pub data Stayer {
  household: Who,
  reason: Reason,
  last_chance: Time,
  no_turn_works: Bool,
  last_chance_without_directions: Time?,
  weighing: Weighing,
  would_have_left_with: List<Lesson>,
}

pub data Lesson { remedies: List<Remedy>, needs_escort: Bool, text: Text }

pub data Effort {
  id: VolunteerId,
  name: Text,
  megaphones: Int,
  visits: Int,
  escorts: Int,
  is_in_shelter: Bool,
}

pub fn debrief(exercise: Exercise) -> Debrief {
  // Every household that stayed is explained, and no other is said to have stayed.
  claim every party in exercise.storm.census.parties {
    if party.whereabouts is :home {
      any told in result.stayed { told.explains(party.household, exercise.storm) }
    }
  }

  claim every told in result.stayed {
    any party in exercise.storm.census.parties {
      party.whereabouts is :home and told.explains(party.household, exercise.storm)
    }
  }

  storm = exercise.storm
  var reached_shelter = List<Sheltered>(), on_path = List<Caught>(), stayed = List<Stayer>()
  for party in storm.census.parties {
    household = party.household
    match party.whereabouts {
      :home => stayed.push(stayer(household, storm))
      :on_path(leg) => on_path.push(caught(household, leg, storm))
      :in_shelter(shelter) => reached_shelter.push(Sheltered {
        household: who(household, storm),
        left: departure(household, storm),
        shelter,
      })
    }
  }

  Debrief {
    seed: exercise.seed,
    residents: storm.census.headcount(),
    shelters: board.places(storm).filter(place => place.capacity is not none),
    reached_shelter,
    on_path,
    stayed,
    volunteers: List.filled_by(exercise.seats.size, at => effort(VolunteerId(at), exercise)),
  }
}

fn who(household: Household, storm: Storm) -> Who {
  Who {
    id: household.id,
    name: household_name(household, storm.census.union),
    residents: household.residents,
  }
}

fn left_at(household: Household, storm: Storm) -> Minute {
  left = storm.log.first_where(event => event.what == :left(household.id, household.village))
    else panic("every departure is logged")
  left.minute
}

fn departure(household: Household, storm: Storm) -> Departure {
  minute = left_at(household, storm)
  known = mind_of(household, known_before(household, storm.log, minute))
  Departure { at: time_of(minute), weighing: known.weigh(household), followed: known.trusted_gone }
}

fn caught(household: Household, leg: Leg, storm: Storm) -> Caught {
  known = mind_of(household, storm.log)
  Caught {
    household: who(household, storm),
    left: departure(household, storm),
    leg,
    is_stranded: journeys.is_stranded(storm.log, household.id),
    turned_away_from: known.full_shelters,
    directed_to: known.directions?.shelter,
    would_have_reached: chances.would_have_reached(household, storm, left_at(household, storm)),
  }
}

// The reason is true. Each lesson, in the turn before the last chance that's shown, would have been
// enough on top of what the household had really heard by then. There's a lesson unless nothing
// could have been.
pub spec fn Stayer.explains(self, household: Household, storm: Storm) -> Bool {
  opaque
  last = (@last_chance.hour - 1) * 60 + @last_chance.minute
  in_time = storm.log.filter(event => event.minute < last)
  known = mind_of(household, in_time)
  @household.id == household.id
    and @weighing == known.weigh(household)
    and @reason.is_true(household, in_time, storm.log)
    and (if hindsight.can_be_persuaded(household, last - 10) {
      not @would_have_left_with.is_empty()
    })
    and every lesson in @would_have_left_with {
      hindsight.is_enough(household, known, lesson.remedies, last - 10)
        and hindsight.names_only_trusted(household, lesson.remedies)
        and lesson.needs_escort == (household.escort_for is not none)
    }
}

// `in_time` is the part of `log` that came before the last chance.
spec fn Reason.is_true(self, household: Household, in_time: [Event], log: [Event]) -> Bool {
  was_ready = is_persuaded(household, in_time)
  was_persuaded = was_ready or is_persuaded(household, log)
  match self {
    :no_escort => was_ready
    :persuaded_too_late => was_persuaded and not was_ready
    :never_warned => not was_persuaded and not was_warned(household, log)
    :warned_too_late =>
      not was_persuaded and was_warned(household, log) and not was_warned(household, in_time)
    :not_persuaded => not was_persuaded and was_warned(household, in_time)
  }
}

spec fn was_warned(household: Household, log: [Event]) -> Bool {
  any event in log {
    match event.what {
      :megaphone(_, village) => village == household.village and not household.is_outlying
      :warned(_, id) => id == household.id
      else => false
    }
  }
}

fn stayer(household: Household, storm: Storm) -> Stayer {
  claim result.explains(household, storm)

  chance = chances.last_chance(household, storm)
  last = chance.minute
  known = known_before(household, storm.log, last)
  weighing = mind_of(household, known).weigh(household)
  reason = reason_for(weighing, mind_of(household, storm.log).weigh(household))
  turn_before = last - turn_minutes
  lessons = hindsight.smallest_remedies(household, known, turn_before).map(remedies => {
    var parts = remedies.map(remedy => describe(remedy, household, storm, turn_before))
    if household.escort_for is some(resident) { parts.push("an escort for {resident}") }
    Lesson { remedies, needs_escort: household.needs_escort(), text: parts.join(", and ") }
  })

  Stayer {
    household: who(household, storm),
    reason,
    last_chance: time_of(last),
    no_turn_works: chance.no_turn_works,
    last_chance_without_directions: chance.without_directions.map(minute => time_of(minute)),
    weighing,
    would_have_left_with: lessons,
  }
}

fn reason_for(at_last_chance: Weighing, at_landfall: Weighing) -> Reason {
  if at_last_chance.shortfall() == 0 {
    :no_escort
  } else if at_landfall.shortfall() == 0 {
    :persuaded_too_late
  } else if at_landfall.warning == 0 {
    :never_warned
  } else if at_last_chance.warning == 0 {
    :warned_too_late
  } else {
    :not_persuaded
  }
}

// The remedy comes in the turn at `minute`.
fn describe(remedy: Remedy, household: Household, storm: Storm, minute: Minute) -> Text {
  flags = storm_time.flags_in(hour_of(minute)).with_noun("flag", "flags")
  match remedy {
    :megaphone => "a megaphone warning at {flags}"
    :warning_visit => "a warning at the door at {flags}"
    :livestock_moved => "getting its {household.livestock.name} onto high ground"
    :neighbor_leaving(neighbor) =>
      "seeing {storm.census.party(neighbor.household).household.name}'s household leave"
    :word_of_relatives => {
      kin = storm.census.party(
        household.relatives else panic("only those with relatives wait for word")
      ).household
      name = household_name(kin, storm.census.union)
      had_left =
        storm.log.any(event => event.minute <= minute and event.what == :left(kin.id, kin.village))
      if had_left { "word that {name} had left" } else { "{name} leaving first, with word of it" }
    }
  }
}

fn effort(id: VolunteerId, exercise: Exercise) -> Effort {
  census = exercise.storm.census
  deeds = exercise.storm.log.map(event => event.what).filter(what => what.volunteer() == id)
  Effort {
    id,
    name: report.volunteer_name(exercise, id),
    megaphones: deeds.count(what => what is :megaphone(_, _)),
    visits: deeds.count(what => what.is_visit()),
    escorts: offers_taken_up(id, deeds, census),
    is_in_shelter: census.post(id) is :at(place) and census.union.place(place).is_shelter(),
  }
}

// No event says that an offer of an escort was taken up. So these are the volunteer's offers that
// weren't turned down, apart from one that's still open at landfall.
fn offers_taken_up(id: VolunteerId, deeds: [Happening], census: Census) -> Int {
  offers = deeds.count(what => what is :offered_escort(_, _))
  unused = deeds.count(what => what is :escort_unused(_, _))
  is_still_offering =
    census.post(id) is :escorting(household) and census.party(household).whereabouts is :home
  offers - unused - if is_still_offering { 1 } else { 0 }
}
