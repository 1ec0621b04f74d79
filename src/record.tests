// Checks the storm's record against what people did. model.tests believes the record, so these
// tests work it out afresh, from the rounds and from where everyone stood before and after a turn.
import random
import ./census { Census, Leg, Party, Post }
import ./events { Happening, VolunteerId }
import ./household { HouseholdId }
import ./random_storms
import ./rounds { Stop }
import ./samples
import ./union { Footpath, PlaceId }

data Turn {
  before: Census,
  after: Census,
  planned: List<List<Stop>>,
  remaining: List<List<Stop>>,
  recorded: List<Happening>,
  named: List<(Happening, PlaceId)>,  // The deeds that are recorded with a shelter.
}

fn random_turns(seed: u32) -> List<Turn> {
  var rng = random.new(seed), plans = List<List<Stop>>(), turns = List<Turn>()
  var storm = random_storms.invented(seed, 4, rng.between(1, 10))
  for _ in storm.census.posts {
    plans.push(samples.waits(rng.below(3)) + random_storms.random_round(edit rng, storm))
  }

  random_storms.add_criers(edit rng, edit storm, edit plans)

  while not storm.census.is_over() {
    (before, planned, known) = (copy storm.census, copy plans, storm.log.size)
    storm.play_turn(edit plans)
    recorded = storm.log[known..].map(event => event.what)
    named = storm.log[known..].filter_map(event => event.shelter.map(id => (event.what, id)))
    turns.push(Turn { before, after: storm.census, planned, remaining: plans, recorded, named })
  }

  turns
}

fn Turn.is_dry(self, path: Footpath) -> Bool {
  @before.minute < 60 * ((path.floods_in else 99) - 1)
}

// Households set out before the volunteers take their turns.
fn Turn.is_home(self, id: HouseholdId) -> Bool { @after.party(id).whereabouts is :home }

fn Turn.village_of(self, id: HouseholdId) -> PlaceId { @before.party(id).household.village }

// How many minutes each place is from the nearest of `goals`, by these paths.
fn minutes_to(goals: [PlaceId], paths: [Footpath]) -> Map<PlaceId, Int> {
  var minutes = Map.of(goals, goal => (goal, 0))
  for _ in paths {
    for path in paths {
      for (near, far) in [path.ends, (path.ends.1, path.ends.0)] {
        total = (minutes.get(near) else continue) + path.minutes
        minutes[far] = min(total, minutes.get(far) else total)
      }
    }
  }

  minutes
}

fn Turn.deed_at(self, stop: Stop, by: VolunteerId) -> Happening? {
  match stop {
    :megaphone(at) => :megaphone(by, at.place)
    :escort(at) => :offered_escort(by, at.household)
    :walk(_) | :wait => none
    :visit(visit) => match (visit.about, @before.party(visit.household).household.relatives) {
      (:warning, _) => :warned(by, visit.household)
      (:livestock, _) => :livestock_moved(by, visit.household)
      (:relatives, some(kin)) if not @is_home(kin) => :told_relatives_left(by, visit.household)
      (:relatives, _) => :had_no_word(by, visit.household)
    }
  }
}

fn shelter_on(stop: Stop) -> PlaceId? {
  match stop {
    :megaphone(call) => call.shelter
    :visit(visit) => visit.shelter
    :escort(offer) => offer.shelter
    :walk(_) | :wait => none
  }
}

// Adds what a volunteer who starts at `here` should do, and returns how many stops that uses up.
fn Turn.follow_round(
  self,
  by: VolunteerId,
  here: PlaceId,
  edit deeds: List<Happening>,
  edit named: List<(Happening, PlaceId)>,
) -> Int {
  for done, stop in @planned[Int(by)] {
    (goal, house): (PlaceId, HouseholdId?) = match stop {
      :megaphone(call) => (call.place, none)
      :walk(at) => (at.place, none)
      :visit(visit) => (@village_of(visit.household), some(visit.household))
      :escort(at) => (@village_of(at.household), some(at.household))
      :wait => (here, none)
    }

    is_second = stop is :escort(at) and goal == here and has_offer(at.household, deeds)
    if house is some(id) and (not @is_home(id) or is_second) {
      deeds.push(:not_needed(by, id))
    } else if goal != here {
      minutes = minutes_to([goal], @before.union.paths.filter(path => @is_dry(path)))
      if minutes.get(here) is some(whole) {
        expect minutes_from(@after.post(by), minutes) == whole - 10
        return done
      }

      deeds.push(:no_way(by, goal))
    } else if stop is not :walk(_) {
      post: Post = if stop is :escort(at) { :escorting(at.household) } else { :at(here) }
      expect @after.post(by) == post
      if @deed_at(stop, by) is some(deed) {
        deeds.push(deed)
        if shelter_on(stop) is some(shelter) { named.push((deed, shelter)) }
      }

      return done + 1
    }
  }

  expect @after.post(by) == :at(here)
  @planned[Int(by)].size
}

fn has_offer(id: HouseholdId, deeds: [Happening]) -> Bool {
  deeds.any(deed => deed is :offered_escort(_, household) and household == id)
}

fn minutes_from(post: Post, minutes: Map<PlaceId, Int>) -> Int? {
  match post {
    :at(place) => minutes.get(place)
    :on_path(leg) => leg.minutes_left + try minutes.get(leg.to)
    :escorting(_) => none
  }
}

test "the record has just what the volunteers planned, and were in place to do" (seed: u32) {
  for turn in random_turns(seed) {
    var deeds = List<Happening>(), named = List<(Happening, PlaceId)>()
    for at, post in turn.before.posts {
      by = VolunteerId(at)
      done = match post {
        :at(here) => turn.follow_round(by, here, edit deeds, edit named)
        :escorting(id) if turn.is_home(id) => {
          deeds.push(:escort_unused(by, id))
          turn.follow_round(by, turn.village_of(id), edit deeds, edit named)
        }
        :escorting(_) | :on_path(_) => 0
      }

      expect turn.remaining[at] == turn.planned[at][done..]
    }

    expect turn.recorded.filter(what => what.volunteer() is not none) == deeds
    expect turn.named == named
  }
}

test "the record has only the floods and shelters that a household really met" (seed: u32) {
  for turn in random_turns(seed) {
    Turn { before, after, recorded, .. } = turn
    for what in recorded {
      match what {
        :found_flooded(id, path) => {
          ends = before.union.path(path).ends
          expect before.party(id).standing_at() is some(here) and [ends.0, ends.1].has(here)
          expect not turn.is_dry(before.union.path(path))
        }
        :turned_away(id, shelter) => {
          expect after.party(id).standing_at() == shelter
          expect after.occupancy(shelter) + after.party(id).household.residents
            > after.union.place(shelter).capacity
        }
        :stranded(id, place) => expect after.party(id).standing_at() == place
        else => {}
      }
    }

    var arrivals = List<Happening>()
    for at, party in after.parties {
      if party.whereabouts is :in_shelter(shelter) and party != before.parties[at] {
        arrivals.push(:sheltered(party.household.id, shelter))
      }
    }

    expect recorded.filter(what => what is :sheltered(_, _)) == arrivals
  }
}

// The shelter that a household is directed to in this turn, by the stops that were made in it.
fn Turn.directions_for(self, id: HouseholdId) -> PlaceId? {
  (was, now) = (@before.party(id), @after.party(id))
  earshot = match now.whereabouts {
    :home if not now.household.is_outlying => some(now.household.village)
    :on_path(leg) if leg.minutes_left == 0 and now != was => some(leg.to)
    else => none
  }

  // The lowest rank wins.
  var ranked = List<((Int, VolunteerId), PlaceId)>()
  for (deed, shelter) in @named {
    if deed is :megaphone(by, village) {
      if earshot == village { ranked.push(((2, by), shelter)) }
    } else if deed.household() == id {
      ranked.push(((1, deed.volunteer() else panic("a deed has a doer")), shelter))
    }
  }

  ranked.min_by(each => each.0).map(each => each.1)
}

test "the record has just the directions that each household was in place to hear" (seed: u32) {
  for turn in random_turns(seed) {
    heard = turn.after.parties.filter_map(party => {
      id = party.household.id
      Happening.directed(id, try turn.directions_for(id))
    })

    expect turn.recorded.filter(what => what is :directed(_, _)) == heard
  }
}

// The paths that a household doesn't know are flooded, and the shelters that haven't turned it
// away.
data Hopes { paths: List<Footpath>, shelters: List<PlaceId>, directed_to: PlaceId? = none }

// The paths that begin a quickest way to shelter, as far as the household knows.
fn Hopes.best_paths(self, here: PlaceId) -> List<Footpath> {
  var minutes = minutes_to(@shelters, @paths)
  if @directed_to is some(goal) and @shelters.has(goal) and minutes_to([goal], @paths).has(here) {
    minutes = minutes_to([goal], @paths)
  }

  whole = minutes.get(here) else return []
  @paths.filter(path => {
    there = if path.ends.0 == here { path.ends.1 } else { path.ends.0 }
    path.touches(here) and minutes.get(there) == whole - path.minutes
  })
}

// Returns the place that a household is making for or has reached, and the minutes that are left.
fn progress_of(party: Party) -> (PlaceId, Int) {
  match party.whereabouts {
    :home => (party.household.village, 0)
    :on_path(leg) => (leg.to, leg.minutes_left)
    :in_shelter(shelter) => (shelter, 0)
  }
}

fn Turn.follow_household(self, id: HouseholdId, edit hopes: Hopes) {
  party = @before.party(id)
  (here, was_left) = progress_of(party)
  (there, left) = progress_of(@after.party(id))
  for what in @recorded {
    if what is :found_flooded(who, flooded) and who == id {
      expect hopes.best_paths(here).any(path => path.id == flooded)
      hopes.paths.retain(path => path.id != flooded)
    }
  }

  if was_left > 0 {
    expect (there, left) == (here, was_left - 10)
  } else if there != here {
    slowness = if party.household.escort_for is none { 1 } else { 2 }
    expect hopes.best_paths(here)
      .any(path => { path.touches(there) and left == path.minutes * slowness - 10 })
  } else if party.whereabouts is :on_path(_) {
    expect hopes.best_paths(here).is_empty()
  }

  if @recorded.has(:turned_away(id, there)) { hopes.shelters.retain(shelter => shelter != there) }
  if @directions_for(id) is some(shelter) {
    hopes.directed_to = shelter
    hopes.paths.retain(path => @is_dry(path))
  }
}

test "a household keeps walking, at its own pace, by the quickest way that it knows of" (
  seed: u32,
) {
  turns = random_turns(seed)
  Census { union, parties, .. } = turns[0].before
  for party in parties {
    var hopes = Hopes { paths: union.paths, shelters: union.shelters() }
    for turn in turns { turn.follow_household(party.household.id, edit hopes) }
  }
}
