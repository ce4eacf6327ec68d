// How far the body may give way, so that its legs can keep up.
import ./creature { Creature, is_length, is_positive }

pub data Leeway {
  // How far the body may fall behind its motion.
  longest_delay: Duration = 0s,
  // The least time from full speed to a standstill, or back. Zero allows any change.
  easing_time: Duration = 500ms,
  // How far the body may shift off its route, in any level direction.
  greatest_lean: F64 = 0.0,
  // How far that shift may change in a second. By default it's the shortest reach.
  lean_speed: F64? = none,
}

pub type LeewayProblem = bad_longest_delay | bad_easing_time | bad_greatest_lean | bad_lean_speed

LeewayProblem is Shown {
  fn text(self) -> Text {
    match self {
      :bad_longest_delay => "the longest delay can't be negative"
      :bad_easing_time => "the easing time can't be negative"
      :bad_greatest_lean => "the greatest lean has to be finite, and can't be negative"
      :bad_lean_speed => "the lean speed has to be finite and over 0"
    }
  }
}

internal fn Leeway.lean_speed_for(self, creature: Creature) -> F64 {
  @lean_speed else creature.shortest_reach()
}

pub fn validate(leeway: Leeway) fails LeewayProblem {
  if leeway.longest_delay < 0s { fail :bad_longest_delay }
  if leeway.easing_time < 0s { fail :bad_easing_time }
  if not is_length(leeway.greatest_lean) { fail :bad_greatest_lean }
  if leeway.lean_speed is some(speed) and not is_positive(speed) { fail :bad_lean_speed }
}
