// The mistakes that stop a card, in words for the groomer. One that shows on a single line as it's
// read is worded where it's found, and the rest are worded here.
import ./changes { Misfit }
import ./dog { Source }

// A line that can't be used, and the earlier line that it disagrees with, if there is one. A
// problem with a whole file, or with all of them, has no line to point to.
pub data Problem { message: Text, source: Source? = none, earlier: Source? = none }
pub data Unusable { problems: List<Problem> }

pub fn empty_file(name: Str) -> Problem {
  Problem { message: "{name} has no instructions (if that's meant, give it a \"layer NAME\" line)" }
}

pub fn no_regions() -> Problem {
  Problem {
    message: "the instructions have no regions, so start with a line such as \"region dog\"",
  }
}

pub fn impossible_move(misfit: Misfit) -> Problem {
  message = match misfit.reason {
    :no_guard => "no earlier layer gives \"{misfit.area}\" or any part of it a guard"
    :past_last_guard(guard, move) => "\"{misfit.area}\" has guard {guard.name}, "
      + "and no earlier layer declares one that's {move.steps} {move.direction.name}"
  }

  Problem { message, source: misfit.source }
}

pub fn no_guard_left(last_missing_line: Source) -> Problem {
  Problem { message: "every guard is missing", source: last_missing_line }
}
