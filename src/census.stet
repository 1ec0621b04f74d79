// Where everyone is. Only this module can move anyone, so its claims hold for the whole program.
import json { Json }
import server/store
import ./events { VolunteerId }
import ./household { Household, HouseholdId }
import ./storm_time { Minute, hour_of, landfall, turn_minutes }
import ./union { PathId, PlaceId, Union }

// With no minutes left, a household is standing at the path's end.
pub data Leg { path: PathId, to: PlaceId, minutes_left: Size }

pub type Whereabouts = home | on_path(Leg) | in_shelter(PlaceId)

// An escort has no position of their own, so they can't be parted from the household.
pub type Post = at(PlaceId) | on_path(Leg) | escorting(HouseholdId)

// A household's residents always stay together.
pub data Party { household: Household, whereabouts: Whereabouts = :home }

pub type Census {
  pub readonly union: Union,
  pub readonly minute: Minute = 0,
  pub readonly parties: List<Party>,
  pub readonly posts: List<Post> = [],
}
  // Everyone in a shelter is in a real one, which has room for them. This doesn't use `occupancy`,
  // since a slip there would then overfill a shelter and still be proved.
  claim every party in @parties {
    if party.whereabouts is :in_shelter(shelter) { 0 <= Int(shelter) < @union.places.size }
  }
  // allow(slow-guard): a union has only a few places.
  claim every at, place in @union.places {
    @parties.sum(party => if party.whereabouts == :in_shelter(PlaceId(at)) {
      party.household.residents
    } else {
      0
    }) <= place.capacity
  }

  // Someone who needs an escort has one for as long as they're on a path.
  // allow(slow-guard): a team has only a few volunteers.
  claim every at, party in @parties {
    if party.household.escort_for is not none and party.whereabouts is :on_path(_) {
      @posts.has(:escorting(HouseholdId(at)))
    }
  }

  // No resident is lost or added, and nobody gets to a shelter except by a path, or leaves one.
  claim every method {
    @union == old @union and @parties.size == (old @parties).size
  }
  claim every method {
    every at, party in @parties {
      party.household == (old @parties)[at].household
        and may_follow((old @parties)[at].whereabouts, party.whereabouts)
    }
  }

  // Nobody steps onto a path that has flooded.
  claim every method {
    every at, party in @parties {
      if party.whereabouts is :on_path(leg) {
        ((old @parties)[at].whereabouts is :on_path(was) and is_same_leg(was, leg))
          or is_dry(@union, leg.path, @minute)
      }
    }
  }
  claim every method {
    every at, post in @posts {
      if post is :on_path(leg) {
        ((old @posts).get(at) is some(:on_path(was)) and is_same_leg(was, leg))
          or is_dry(@union, leg.path, @minute)
      }
    }
  }

pub Census is store.Row

spec fn may_follow(was: Whereabouts, now: Whereabouts) -> Bool {
  match was {
    :home => now is not :in_shelter(_)
    :on_path(leg) => now is :on_path(_) or (leg.minutes_left == 0 and now == :in_shelter(leg.to))
    :in_shelter(_) => now == was
  }
}

spec fn is_same_leg(was: Leg, now: Leg) -> Bool { was.path == now.path and was.to == now.to }

spec fn is_dry(union: Union, id: PathId, minute: Int) -> Bool {
  union.paths.get(Int(id)) is some(path)
    and if path.floods_in is some(hour) { minute < (hour - 1) * 60 }
}

fn Party.residents_in(self, shelter: PlaceId) -> Int {
  if @whereabouts == :in_shelter(shelter) { @household.residents } else { 0 }
}

// Returns the place from which the household could take a path, if it's standing at one.
pub fn Party.standing_at(self) -> PlaceId? {
  match @whereabouts {
    :home => @household.village
    :on_path(leg) => if leg.minutes_left == 0 { leg.to } else { none }
    :in_shelter(_) => none
  }
}

pub fn Census.new(take union: Union, households: [Household]) -> Census {
  claim result.parties.size == households.size
  claim every at, party in result.parties {
    party.household == households[at] and party.whereabouts is :home
  }

  Census { union, parties: households.map(household => Party { household }) }
}

pub fn Census.party(self, id: HouseholdId) -> read Party { @parties[Int(id)] }

pub fn Census.post(self, id: VolunteerId) -> Post { @posts[Int(id)] }

pub fn Census.hour(self) -> Int { hour_of(@minute) }

pub fn Census.is_over(self) -> Bool { @minute == landfall }

pub fn Census.occupancy(self, shelter: PlaceId) -> Int {
  @parties.sum(party => party.residents_in(shelter))
}

pub data Headcount is Json { at_home: Int, on_path: Int, in_shelter: Int }

pub fn Census.headcount(self) -> Headcount {
  // Every resident is counted, and only once.
  claim result.at_home + result.on_path + result.in_shelter
    == @parties.sum(party => party.household.residents)

  Headcount {
    at_home: @parties.sum(party => if party.whereabouts is :home {
      party.household.residents
    } else {
      0
    }),
    on_path: @parties.sum(party => if party.whereabouts is :on_path(_) {
      party.household.residents
    } else {
      0
    }),
    in_shelter: @parties.sum(party => if party.whereabouts is :in_shelter(_) {
      party.household.residents
    } else {
      0
    }),
  }
}

pub fn Census.has_escort(self, id: HouseholdId) -> Bool { @posts.has(:escorting(id)) }

// Returns none if the path is under water.
fn Census.leg_along(self, id: PathId, from: PlaceId) -> Leg? {
  path = @union.path(id)
  if not path.touches(from) { panic("a walker takes a path from where they stand") }
  if path.is_flooded(@hour()) { return none }
  Leg { path: id, to: path.other_end(from), minutes_left: path.minutes }
}

pub type Start = started | flooded | no_escort

pub fn Census.set_out(edit self, id: HouseholdId, path: PathId) -> Start {
  from = @party(id).standing_at() else panic("a household sets out from where it stands")
  if @party(id).household.needs_escort() and not @has_escort(id) { return :no_escort }
  leg = @leg_along(path, from) else return :flooded
  slowness = @party(id).household.slowness()
  @parties[Int(id)].whereabouts = :on_path(Leg { ..leg, minutes_left: leg.minutes_left * slowness })
  :started
}

// Lets a household into the shelter at the end of its path, unless there isn't room for all of it.
// That frees its escort.
pub fn Census.admit(edit self, id: HouseholdId) -> Bool {
  :on_path(Leg { to, minutes_left: 0, .. }) = @party(id).whereabouts else return false
  if @occupancy(to) + @party(id).household.residents > @union.place(to).capacity { return false }
  @parties[Int(id)].whereabouts = :in_shelter(to)
  @posts = @posts.map(post => if post == :escorting(id) { :at(to) } else { post })
  true
}

pub fn Census.add_volunteer(edit self, place: PlaceId) -> VolunteerId {
  @posts.push(:at(place))
  VolunteerId(@posts.size - 1)
}

// Returns false if the path is under water.
pub fn Census.send_volunteer(edit self, id: VolunteerId, path: PathId) -> Bool {
  :at(from) = @post(id) else panic("a volunteer sets out from where they stand")
  leg = @leg_along(path, from) else return false
  @posts[Int(id)] = :on_path(leg)
  true
}

pub fn Census.begin_escort(edit self, id: VolunteerId, household: HouseholdId) {
  require @party(household).whereabouts is :home
  require @post(id) == :at(@party(household).household.village)

  @posts[Int(id)] = :escorting(household)
}

// Frees an escort whose household is still at home, and returns that household.
pub fn Census.end_unused_escort(edit self, id: VolunteerId) -> HouseholdId? {
  :escorting(household) = @post(id) else return none
  if @party(household).whereabouts is not :home { return none }
  @posts[Int(id)] = :at(@party(household).household.village)
  household
}

// Moves everyone who's on a path through one turn. If it has flooded meanwhile, they wade on.
pub fn Census.walk(edit self) {
  @parties = @parties.map(party => party.walked())
  @posts = @posts.map(post => post.walked())
}

pub fn Census.end_turn(edit self) {
  require @minute + turn_minutes <= landfall

  @minute += turn_minutes
}

fn Party.walked(self) -> Party {
  :on_path(leg) = @whereabouts else return self
  Party {
    ..self,
    whereabouts: :on_path(Leg { ..leg, minutes_left: max(leg.minutes_left - turn_minutes, 0) }),
  }
}

fn Post.walked(self) -> Post {
  :on_path(leg) = self else return self
  if leg.minutes_left <= turn_minutes { return :at(leg.to) }
  :on_path(Leg { ..leg, minutes_left: leg.minutes_left - turn_minutes })
}
