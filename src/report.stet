// What happened in an hour, as the team hears it on the radio.
part proofs/report

import json { Json }
import ./events { Event, Happening, VolunteerId }
import ./exercise { Exercise }
import ./household { Household, HouseholdId }
import ./secrecy
import ./storm_time { hour_of, time_of }
import ./union { Footpath, PlaceId, Union }

pub data Report is Json { hour: Int, events: List<Line> }

// `minute` is within the hour. `kind` is for programs, and `text` is for people. Only a stop
// that gave directions has a `shelter`.
pub data Line {
  minute: Int,
  kind: Text,
  household: HouseholdId?,
  shelter: PlaceId? = none,
  text: Text,
}

pub fn report(exercise: Exercise, hour: Int) -> Report {
  Report { hour, events: floods(exercise.storm.census.union, hour) + happenings(exercise, hour) }
}

fn floods(union: Union, hour: Int) -> List<Line> {
  union.paths.flat_map(path => flood_lines(path, hour))
}

fn flood_lines(path: Footpath, hour: Int) -> List<Line> {
  if path.floods_in != hour { return [] }
  [Line { minute: 0, kind: "flood", household: none, text: "Water covers {path.name}." }]
}

fn happenings(exercise: Exercise, hour: Int) -> List<Line> {
  exercise.storm.log.filter(event => is_reported(event, hour)).map(event => line(event, exercise))
}

// Directions are told on the line of the stop that gave them, and the board shows who heard them.
fn is_reported(event: Event, hour: Int) -> Bool {
  hour_of(event.minute) == hour and event.what is not :directed(_, _)
}

fn line(event: Event, exercise: Exercise) -> Line {
  (kind, deed) = describe(event.what, exercise)
  text = if event.shelter is some(shelter) {
    "{deed} The directions are to {exercise.storm.census.union.place(shelter).name}."
  } else {
    deed
  }

  Line {
    minute: time_of(event.minute).minute,
    kind,
    household: event.what.household(),
    shelter: event.shelter,
    text,
  }
}

// Names repeat from one village to the next.
pub fn household_name(household: Household, union: Union) -> Text {
  "{household.name}'s household in {union.place(household.village).name}"
}

pub fn volunteer_name(exercise: Exercise, id: VolunteerId) -> Text {
  exercise.seats[Int(id)]?.name else "Volunteer {id}"
}

fn describe(what: Happening, exercise: Exercise) -> (Text, Text) {
  census = exercise.storm.census
  union = census.union
  who = what.volunteer().map(id => volunteer_name(exercise, id)) else ""
  house = what.household().map(id => household_name(census.party(id).household, union)) else ""
  match what {
    :megaphone(_, village) =>
      ("megaphone", "{who} calls the warning through {union.place(village).name}.")
    :warned(_, _) => ("warned", "{who} warns {house}, at the door.")
    :livestock_moved(_, _) =>
      ("livestock_moved", "{who} gets the animals of {house} onto high ground.")
    :told_relatives_left(_, _) =>
      ("told_relatives_left", "{who} tells {house} that its relatives have left.")
    :had_no_word(_, _) => ("had_no_word", "{who} has no word of relatives for {house}.")
    :offered_escort(_, _) => ("offered_escort", "{who} offers to escort {house}.")
    :escort_unused(_, _) => ("escort_unused", "{house} doesn't set out with {who}.")
    :not_needed(_, _) => ("not_needed", "{who} skips {house}, which has left or has an escort.")
    :no_way(_, place) => ("no_way", "{who} has no dry way to {union.place(place).name}.")
    :left(_, _) => ("left", "{house} leaves home.")
    :found_flooded(_, path) =>
      ("found_flooded", "{house} finds {union.path(path).name} under water.")
    :turned_away(_, shelter) =>
      ("turned_away", "{house} finds no room at {union.place(shelter).name}.")
    :sheltered(_, shelter) => ("sheltered", "{house} is safe in {union.place(shelter).name}.")
    :stranded(_, place) =>
      ("stranded", "{house} is stranded on the path, at {union.place(place).name}.")
    :directed(_, _) => panic("hearing directions has no line of its own")
  }
}
