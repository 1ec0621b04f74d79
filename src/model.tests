// Plays whole storms at random, beside a plain model that's told the news as it happens. The model
// shares no rule with the code.
import random
import ./census { Census }
import ./events { Event }
import ./household { Household }
import ./rounds { Stop }
import ./samples
import ./union { PlaceId }

data Heard {
  warning: Int = 0,
  neighbors: Int = 0,
  of_relatives: Bool = false,
  of_livestock: Bool = false,
}

fn Heard.add(edit self, household: Household, event: Event, census: Census) {
  flags = if event.minute < 120 { 1 } else if event.minute < 300 { 2 } else { 3 }
  match event.what {
    :megaphone(_, village) if village == household.village and not household.is_outlying => {
      @warning = max(@warning, flags)
    }
    :warned(_, id) if id == household.id => @warning = max(@warning, flags + 2)
    :livestock_moved(_, id) if id == household.id => @of_livestock = true
    :told_relatives_left(_, id) if id == household.id => @of_relatives = true
    :left(id, _) => {
      is_neighbor = census.party(id).household.village == household.village
      if is_neighbor and household.trusts.has(id) { @neighbors += 1 }
      if household.relatives == id and event.minute < 240 { @of_relatives = true }
    }
    else => {}
  }
}

fn Heard.is_enough(self, household: Household) -> Bool {
  var against: Int = household.doubt
  if household.livestock is :goats and not @of_livestock { against += 1 }
  if household.livestock is :cattle and not @of_livestock { against += 3 }
  if household.relatives is not none and not @of_relatives { against += 2 }
  @warning + 2 * @neighbors >= against
}

fn has_dry_way(census: Census, from: PlaceId) -> Bool {
  var reached = Set.of([from])
  for _ in census.union.places {
    for path in census.union.paths {
      is_dry = census.minute < 60 * ((path.floods_in else 99) - 1)
      if is_dry and (reached.has(path.ends.0) or reached.has(path.ends.1)) {
        reached.extend([path.ends.0, path.ends.1])
      }
    }
  }

  census.union.places.any(place => place.capacity > 0 and reached.has(place.id))
}

test "households leave just when the model says, and everyone is accounted for" (seed: u32) {
  var storm = samples.invented(seed, 4, 4), rng = random.new(seed), plans = List<List<Stop>>()
  for _ in 0..4 { plans.push(samples.random_round(edit rng, storm)) }
  var heard = storm.census.parties.map(_ => Heard {})

  while not storm.census.is_over() {
    (before, known) = (copy storm.census, storm.log.size)
    storm.play_turn(edit plans)
    for at, party in storm.census.parties {
      household = party.household
      lacks_escort =
        household.escort_for is not none and not before.posts.has(:escorting(household.id))
      if before.parties[at].whereabouts is :home {
        would_go = heard[at].is_enough(household) and not lacks_escort
        has_left = party.whereabouts is not :home
        expect has_left
          == storm.log[known..].any(event => event.what == :left(household.id, household.village))
        if has_left {
          expect would_go
        } else {
          expect not (would_go and has_dry_way(before, household.village))
        }
      }

      if party.whereabouts != before.parties[at].whereabouts { expect not lacks_escort }
      for event in storm.log[known..] {
        expect event.minute == before.minute
        heard[at].add(household, event, before)
      }
    }
  }

  for place in storm.census.union.places {
    inside = storm.census.parties.filter(party => party.whereabouts == :in_shelter(place.id))
    expect inside.sum(party => party.household.residents) <= place.capacity
  }
}
