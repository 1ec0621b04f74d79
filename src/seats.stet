// Who's in an exercise's team. Each of the storm's volunteers has a seat, which belongs for good to
// the member who first took it. Two fields answer two questions:
// - `seats` says who's in the team now. A seat is none while its member is away.
// - `enrolled_as` says which seat a member comes back to, so it has those who have left, too.
part of exercise

pub const max_volunteers = 50

pub type Round = List<Stop> where it.size <= 30

// `round` is the stops that the volunteer has yet to make.
pub data Seat { member: Text, name: Text, round: Round = [] }

pub fn Exercise.volunteer_for(self, member: Str) -> VolunteerId? {
  VolunteerId(try @seats.find_where(seat => seat is some(taken) and taken.member == member))
}

// The trainer and the volunteers, each once. A trainer can be a volunteer too.
pub fn Exercise.members(self) -> List<Text> {
  var members: List<Text> = [@trainer]
  for seat in @seats {
    if seat is some(taken) { members.push_unique(taken.member) }
  }

  members
}

// Someone who comes back is the volunteer that they were, wherever that one stands by now.
pub fn Exercise.enroll(edit self, member: Str, name: Str) -> VolunteerId {
  if @hour() is none { fail Refusal.after_landfall }
  if @volunteer_for(member) is not none { fail Refusal.already_enrolled }

  volunteer = @enrolled_as.get(member) else @add_seat_for(member)
  if @seats[Int(volunteer)] is not none { panic("a seat is kept for whoever left it") }
  @seats[Int(volunteer)] = Seat { member, name }
  volunteer
}

// Adds an empty seat, whose volunteer starts at the office.
fn Exercise.add_seat_for(edit self, member: Str) -> VolunteerId {
  if @seats.size >= max_volunteers { fail Refusal.team_full }

  volunteer = VolunteerId(@seats.size)
  @seats.push(none)
  @keep_seat_for(member, volunteer)
  _ = @storm.add_volunteer(@office)
  volunteer
}

// Their volunteer stays in the storm, so that a household isn't left without its escort.
pub fn Exercise.vacate(edit self, volunteer: VolunteerId) {
  claim changes.only_records_holders(old self, self)

  // Version d578485 and earlier saved no `enrolled_as`. In their exercises, the seat that's about
  // to be emptied is the only record of whose it is.
  if @seats[Int(volunteer)] is some(held) { @keep_seat_for(held.member, volunteer) }
  @seats[Int(volunteer)] = none
}

// Nothing else writes to `enrolled_as`, and this never changes an entry.
fn Exercise.keep_seat_for(edit self, member: Str, volunteer: VolunteerId) {
  if not @enrolled_as.has(member) { @enrolled_as[member] = volunteer }
}

// Replaces what's left of a volunteer's round. A path or an escort that has begun is finished
// first.
pub fn Exercise.plan(edit self, volunteer: VolunteerId, take round: Round) {
  edit seat = @seats[Int(volunteer)] else panic("a volunteer who plans has a seat")
  seat.round = round
}
