// One team's exercise.
import ./events { VolunteerId }
import ./invent { Scenario, VillageSize }
import ./storm { Storm }
import ./union { PlaceId }

pub type Title = Text where 1 <= it.char_count() <= 120

pub const max_volunteers = 50

pub data Seat { member: Text, name: Text }

pub data Exercise {
  title: Title,
  trainer: Text,
  code: Text,  // What the trainer gives volunteers, so that they can join.
  seed: u32,
  office: PlaceId,  // Where volunteers start.
  storm: Storm,

  // One for each of the storm's volunteers. A seat that has been left stays empty.
  seats: List<Seat?> = [],
}

pub fn Exercise.new(
  take title: Title,
  trainer: Str,
  code: Str,
  seed: u32,
  village_size: VillageSize,
) -> Exercise {
  Scenario { union, households, office } = invent.scenario(seed, village_size)
  Exercise { title, trainer, code, seed, office, storm: Storm(union, households) }
}

// Returns the hour that's being planned, or none after landfall.
pub fn Exercise.hour(self) -> Int? {
  if @storm.census.is_over() { none } else { @storm.census.hour() }
}

pub fn Exercise.volunteer_for(self, member: Str) -> VolunteerId? {
  VolunteerId(try @seats.find_where(seat => seat is some(taken) and taken.member == member))
}

// The trainer and the volunteers, each once. A trainer can be a volunteer too.
pub fn Exercise.members(self) -> List<Text> {
  var members: List<Text> = [@trainer]
  for seat in @seats {
    if seat is some(taken) { members.push_unique(taken.member) }
  }

  members
}

pub type Refusal = after_landfall | already_enrolled | team_full

pub fn Exercise.enroll(edit self, member: Str, name: Str) -> VolunteerId {
  if @hour() is none { fail Refusal.after_landfall }
  if @volunteer_for(member) is not none { fail Refusal.already_enrolled }
  if @seats.size >= max_volunteers { fail Refusal.team_full }
  @seats.push(Seat { member, name })
  @storm.add_volunteer(@office)
}

// Their volunteer stays in the storm, so that a household isn't left without its escort.
pub fn Exercise.vacate(edit self, volunteer: VolunteerId) { @seats[Int(volunteer)] = none }
