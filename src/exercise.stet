// One team's exercise.
import ./changes
import ./events { VolunteerId }
import ./invent { Scenario, Seed, VillageSize }
import ./rounds { Stop }
import ./schedule
import ./storm { Storm }
import ./storm_hour
import ./union { PlaceId }
import ./witness

pub type Title = Text where 1 <= it.char_count() <= 120

pub const max_volunteers = 50

pub type Round = List<Stop> where it.size <= 30

// `round` is the stops that the volunteer has yet to make.
pub data Seat { member: Text, name: Text, round: Round = [] }

// In a workshop, the trainer plays every hour. A daily exercise's hours play by themselves, apart
// from the first and any that a wrong clock has put off. schedule.stet has the times.
pub type Pace = daily | workshop

pub data Exercise {
  title: Title,
  trainer: Text,
  code: Text,  // What the trainer gives volunteers, so that they can join.
  seed: Seed,
  office: PlaceId,  // Where volunteers start.
  storm: Storm,
  pace: Pace = :daily,
  next_hour_at: Moment? = none,  // When the next hour plays by itself, if it does.

  // One for each of the storm's volunteers. A seat that has been left is kept for its holder.
  seats: List<Seat?> = [],

  // By member, including those who have left. In an old save, a holder is added only as they leave.
  enrolled_as: Map<Text, VolunteerId> = Map(),
}

pub fn Exercise.new(
  take title: Title,
  trainer: Str,
  code: Str,
  seed: Seed,
  village_size: VillageSize,
  pace: Pace = :daily,
) -> Exercise {
  Scenario { union, households, office } = invent.scenario(seed, village_size)
  Exercise { title, trainer, code, seed, office, storm: Storm(union, households), pace }
}

// Returns the hour that's being planned, or none after landfall.
pub fn Exercise.hour(self) -> Int? {
  if @storm.census.is_over() { none } else { @storm.census.hour() }
}

pub fn Exercise.volunteer_for(self, member: Str) -> VolunteerId? {
  VolunteerId(try @seats.find_where(seat => seat is some(taken) and taken.member == member))
}

// The trainer and the volunteers, each once. A trainer can be a volunteer too.
pub fn Exercise.members(self) -> List<Text> {
  var members: List<Text> = [@trainer]
  for seat in @seats {
    if seat is some(taken) { members.push_unique(taken.member) }
  }

  members
}

pub type Refusal = after_landfall | already_enrolled | team_full | wrong_hour | plays_by_itself

// Someone who comes back is the volunteer that they were, wherever that one stands by now.
pub fn Exercise.enroll(edit self, member: Str, name: Str) -> VolunteerId {
  if @hour() is none { fail Refusal.after_landfall }
  if @volunteer_for(member) is not none { fail Refusal.already_enrolled }
  if @enrolled_as.get(member) is some(volunteer) {
    if @seats[Int(volunteer)] is not none { panic("a seat is kept for whoever left it") }
    @seats[Int(volunteer)] = Seat { member, name }
    return volunteer
  }

  if @seats.size >= max_volunteers { fail Refusal.team_full }
  @enrolled_as[member] = VolunteerId(@seats.size)
  @seats.push(Seat { member, name })
  @storm.add_volunteer(@office)
}

// Their volunteer stays in the storm, so that a household isn't left without its escort.
pub fn Exercise.vacate(edit self, volunteer: VolunteerId) {
  claim changes.only_records_holders(old self, self)

  if @seats[Int(volunteer)] is some(held) and not @enrolled_as.has(held.member) {
    @enrolled_as[held.member] = volunteer
  }

  @seats[Int(volunteer)] = none
}

// A request names its hour, so that one that's late or repeated can't land on the next.
pub fn Exercise.check_hour(self, hour: Int) {
  current = @hour() else fail Refusal.after_landfall
  if hour != current { fail Refusal.wrong_hour }
}

// Replaces what's left of a volunteer's round. A path or an escort that has begun is finished
// first.
pub fn Exercise.plan(edit self, volunteer: VolunteerId, take round: Round) {
  edit seat = @seats[Int(volunteer)] else panic("a volunteer who plans has a seat")
  seat.round = round
}

pub fn Exercise.play_by_hand(edit self, hour: Int, now: Moment) {
  // Whatever the clock has done, a trainer who asks is never left with over 36 hours to wait.
  claim if (old self).hour() == hour and @next_hour_at is some(due) { due <= now + 36h }

  @check_hour(hour)
  if schedule.plays_by_itself(@next_hour_at, now) { fail Refusal.plays_by_itself }
  @play_hour(now)
}

// The stops that didn't fit in the hour stay on each round, for the next.
pub fn Exercise.play_hour(edit self, now: Moment) {
  claim @storm.follows(old @storm, 60)
  claim are_carried_over(old @seats, @seats)

  // A volunteer does only what the member in their seat has planned.
  claim every i in (old @storm.log).size..@storm.log.size {
    if @storm.log[i].what.volunteer() is some(by) {
      (old @seats).get(Int(by)) is some(seat) and match seat {
        some(taken) => witness.is_on(@storm.log[i], taken.round)
        none => witness.is_on(@storm.log[i], [])
      }
    }
  }

  claim (@next_hour_at is not none) == (@pace is :daily and not @storm.census.is_over())
  claim if @next_hour_at is some(next) and (old @next_hour_at else now) <= now {
    next >= (old @next_hour_at else now) + 24h and now + 12h <= next <= now + 36h
  }

  claim if @next_hour_at is some(next) and old @next_hour_at is none { next == now + 24h }
  claim if @next_hour_at is some(next) and old @next_hour_at is some(due) and due > now + 36h {
    next == now + 24h
  }

  var plans =
    @seats.map(seat => if seat is some(taken) { copy taken.round[..] } else { List<Stop>() })
  storm_hour.play_hour(edit @storm, edit plans)
  for at, round in plans {
    if edit @seats[at] is some(seat) { seat.round = round }
  }

  is_scheduled = @pace is :daily and @hour() is not none
  @next_hour_at = if is_scheduled { schedule.next_hour_due(@next_hour_at, now) } else { none }
}

spec fn are_carried_over(was: [Seat?], now: [Seat?]) -> Bool {
  was.size == now.size and every at, seat in now {
    match (was[at], seat) {
      (some(held), some(taken)) => taken.member == held.member
        and taken.name == held.name
        and rounds.is_rest_of(taken.round, held.round)
      (earlier, later) => earlier is none and later is none
    }
  }
}
