// What a caller is told when an exercise refuses them.
import error
import ./exercise { Refusal }

pub fn error_for(refusal: Refusal) -> error.Error {
  match refusal {
    :after_landfall => error.conflict("the storm has made landfall", code: "after_landfall")
    :already_enrolled => error.conflict("you're already a volunteer here", code: "already_enrolled")
    :team_full => error.conflict("an exercise can enroll at most 50 volunteers", code: "team_full")
  }
}
