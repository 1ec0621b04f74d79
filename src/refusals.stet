// What a caller is told when an exercise refuses them.
import error
import ./exercise { Refusal }
import ./rounds { Mistake }

pub fn error_for(refusal: Refusal) -> error.Error {
  match refusal {
    :after_landfall => error.conflict("the storm has made landfall", code: "after_landfall")
    :already_enrolled => error.conflict("you're already a volunteer here", code: "already_enrolled")
    :team_full => error.conflict("an exercise can enroll at most 50 volunteers", code: "team_full")
    :wrong_hour => error.conflict("that isn't the hour that's being planned", code: "wrong_hour")
    :plays_by_itself =>
      error.conflict("this exercise plays one hour a day, by itself", code: "plays_by_itself")
  }
}

// `stop` is its position in the round.
pub fn error_for_stop(stop: Int, mistake: Mistake) -> error.Error {
  failure = match mistake {
    :no_such_place => error.bad_request("there's no such place", code: "no_such_place")
    :no_such_household => error.bad_request("there's no such household", code: "no_such_household")
    :not_a_village => error.bad_request("a megaphone is used in a village", code: "not_a_village")
    :needs_no_escort => error.bad_request("that household needs no escort", code: "needs_no_escort")
    :has_no_livestock =>
      error.bad_request("that household has no livestock", code: "has_no_livestock")
    :not_a_shelter => error.bad_request("directions lead to a shelter", code: "not_a_shelter")
  }

  error.with_field(failure, "stops[{stop}]")
}
