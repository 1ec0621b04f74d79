// Plays whole storms at random, beside a plain model that's told the news as it happens. The model
// shares no rule with the code.
import ./census { Census }
import ./chances
import ./events { Event }
import ./hindsight { Remedy }
import ./household { Household, HouseholdId }
import ./random_storms
import ./union { PlaceId }

data Heard {
  warning: Int = 0,
  neighbors: Int = 0,
  of_relatives: Bool = false,
  of_livestock: Bool = false,
}

fn flags_at(minute: Int) -> Int {
  if minute < 120 { 1 } else if minute < 300 { 2 } else { 3 }
}

fn Heard.add(edit self, household: Household, event: Event, census: Census) {
  flags = flags_at(event.minute)
  match event.what {
    :megaphone(_, village) if village == household.village and not household.is_outlying => {
      @warning = max(@warning, flags)
    }
    :warned(_, id) if id == household.id => @warning = max(@warning, flags + 2)
    :livestock_moved(_, id) if id == household.id => @of_livestock = true
    :told_relatives_left(_, id) if id == household.id => @of_relatives = true
    :left(id, _) => {
      is_neighbor = census.party(id).household.village == household.village
      if is_neighbor and household.trusts.has(id) { @neighbors += 1 }
      if household.relatives == id and event.minute < 240 { @of_relatives = true }
    }
    else => {}
  }
}

fn Heard.is_enough(self, household: Household) -> Bool {
  var against: Int = household.doubt
  if household.livestock is :goats and not @of_livestock { against += 1 }
  if household.livestock is :cattle and not @of_livestock { against += 3 }
  if household.relatives is not none and not @of_relatives { against += 2 }
  @warning + 2 * @neighbors >= against
}

fn has_dry_way(census: Census, from: PlaceId) -> Bool {
  var reached = Set.of([from])
  for _ in census.union.places {
    for path in census.union.paths {
      is_dry = census.minute < 60 * ((path.floods_in else 99) - 1)
      if is_dry and (reached.has(path.ends.0) or reached.has(path.ends.1)) {
        reached.extend([path.ends.0, path.ends.1])
      }
    }
  }

  census.union.places.any(place => place.capacity > 0 and reached.has(place.id))
}

test "households leave just when the model says, and everyone is accounted for" (seed: u32) {
  var (storm, plans) = random_storms.random_storm_until(seed, 0)
  var heard = storm.census.parties.map(_ => Heard {})

  while not storm.census.is_over() {
    (before, known) = (copy storm.census, storm.log.size)
    storm.play_turn(edit plans)
    for at, party in storm.census.parties {
      household = party.household
      lacks_escort =
        household.escort_for is not none and not before.posts.has(:escorting(household.id))
      if before.parties[at].whereabouts is :home {
        would_go = heard[at].is_enough(household) and not lacks_escort
        has_left = party.whereabouts is not :home
        expect has_left
          == storm.log[known..].any(event => event.what == :left(household.id, household.village))
        if has_left {
          expect would_go
        } else {
          expect not (would_go and has_dry_way(before, household.village))
        }
      }

      if party.whereabouts != before.parties[at].whereabouts { expect not lacks_escort }
      for event in storm.log[known..] {
        expect event.minute == before.minute
        heard[at].add(household, event, before)
      }
    }
  }

  for place in storm.census.union.places {
    inside = storm.census.parties.filter(party => party.whereabouts == :in_shelter(place.id))
    expect inside.sum(party => party.household.residents) <= place.capacity
  }
}

// Returns whether the model's household would have gone, with these remedies at that minute.
fn Heard.is_enough_with(
  self,
  household: Household,
  remedies: [Remedy],
  minute: Int,
  gone: [HouseholdId],
) -> Bool {
  var heard = self
  for remedy in remedies {
    match remedy {
      :megaphone => if not household.is_outlying {
        heard.warning = max(heard.warning, flags_at(minute))
      }
      :warning_visit => heard.warning = max(heard.warning, flags_at(minute) + 2)
      :livestock_moved => heard.of_livestock = true
      :word_of_relatives => heard.of_relatives = true
      :neighbor_leaving(neighbor) => {
        expect household.trusts.has(neighbor.household) and not gone.has(neighbor.household)
        heard.neighbors += 1
      }
    }
  }

  heard.is_enough(household)
}

test "everyone who stayed has a remedy, which the model finds enough and no more" (seed: u32) {
  storm = random_storms.random_storm(seed)
  for party in storm.census.parties.filter(party => party.whereabouts is :home) {
    household = party.household
    last = chances.last_chance(household, storm).minute
    var heard = Heard {}, gone = List<HouseholdId>()
    for event in storm.log.filter(event => event.minute < last) {
      heard.add(household, event, storm.census)
      if event.what is :left(id, _) { gone.push(id) }
    }

    known = hindsight.known_before(household, storm.log, last)
    sets = hindsight.smallest_remedies(household, known, last - 10)
    expect not sets.is_empty()
    for set in sets {
      if set.is_empty() { expect household.escort_for is not none }
      expect heard.is_enough_with(household, set, last - 10, gone)
      for spared in set {
        expect not heard.is_enough_with(
          household,
          set.filter(each => each != spared),
          last - 10,
          gone,
        )
      }
    }
  }
}
