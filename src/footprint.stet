// Moves one footprint of a finished walk, if every rule then still holds. The checks are the
// planner's own, so a footprint can always be put where it already is.
import ./body { Body }
import ./footholds { Ground, height_at, is_solid, swing }
import ./motion { Vec2, Vec3 }
import ./timeline { Timeline, is_moved }
import ./track { Footfall, Track, is_same_turn }

// Why a footprint can't be moved. The planted foot would be `out_of_reach`, or the body
// `unsupported`, by the time that's given. `no_arc` has the number of a step that couldn't both
// clear the ground and stay within reach.
pub type MoveProblem =
  | no_such_leg
  | no_such_step
  | not_finite
  | no_ground
  | out_of_reach(Duration)
  | no_arc(Int)
  | unsupported(Duration)

MoveProblem is Shown {
  fn text(self) -> Text {
    match self {
      :no_such_leg => "there's no such leg"
      :no_such_step => "the leg has no such step"
      :not_finite => "the point isn't finite"
      :no_ground => "there's no ground at the point"
      :out_of_reach(time) => "the foot would be out of reach by {time}"
      :no_arc(step) => "step {step} couldn't clear the ground and stay within reach"
      :unsupported(time) => "the body would be unsupported by {time}"
    }
  }
}

// Returns the timeline in which one of a leg's steps lands at this point. `body` moves as the
// walk's body really does, and its last tick is the one at which that stops.
pub fn moved(
  timeline: Timeline,
  body: Body,
  leg: Int,
  number: Int,
  point: Vec2,
  ground: Ground,
) -> Timeline {
  claim if succeeds {
    result.waits == timeline.waits and is_moved(result.tracks, timeline.tracks, leg, number)
  }

  claim if succeeds {
    landed = result.tracks[leg].steps[number].to
    identical(landed.xy(), point) and is_solid(landed, ground)
  }

  track = timeline.tracks.get(leg) else fail MoveProblem.no_such_leg
  step = track.steps.get(number) else fail MoveProblem.no_such_step
  if not point.is_finite() { fail MoveProblem.not_finite }
  foot = Vec3.of(point, height_at(point, ground) else fail MoveProblem.no_ground)

  // The foot stands there until it lifts again, or else for good.
  next = track.steps.get(number + 1)
  landing = body.tick_of(step.land)
  leaving = if next is some(later) { body.tick_of(later.lift) } else { body.last_tick }
  check_reach(body, leg, foot, landing, leaving)

  arrival = swing_again(body, step, step.from, foot, ground) else fail MoveProblem.no_arc(number)
  var departure: Footfall? = none
  if next is some(later) {
    departure =
      swing_again(body, later, foot, later.to, ground) else fail MoveProblem.no_arc(number + 1)
  }

  var changed = timeline
  changed.move_footprint(leg, number, arrival, departure)
  check_support(body, changed.tracks, landing, leaving)
  changed
}

// Returns a step between other ends, at the same times.
fn swing_again(body: Body, step: Footfall, from: Vec3, to: Vec3, ground: Ground) -> Footfall? {
  again = try swing(body, step.leg, body.tick_of(step.lift), from, to, ground)
  if not is_same_turn(again, step) {
    panic("every step lifts on a tick, and takes a swing's time")
  }

  again
}

// Fails unless a planted foot is within reach from one tick to another.
fn check_reach(body: Body, leg: Int, foot: Vec3, from: Int, until: Int) {
  if not body.reaches(leg, from, foot) { fail MoveProblem.out_of_reach(body.time_of(from)) }
  for tick in from..until {
    if not body.keeps_reach(leg, tick, foot) {
      fail MoveProblem.out_of_reach(body.time_of(tick + 1))
    }
  }
}

// Fails unless the feet that are down hold the body up from one tick to another.
fn check_support(body: Body, tracks: [Track], from: Int, until: Int) {
  for tick in from..until {
    if not body.keeps_support(feet_down_at(tracks, body.time_of(tick)), tick) {
      fail MoveProblem.unsupported(body.time_of(tick + 1))
    }
  }
}

fn feet_down_at(tracks: [Track], time: Duration) -> List<Vec2> {
  var feet = List<Vec2>()
  for track in tracks {
    if not track.is_up(time) { feet.push(track.position_at(time).xy()) }
  }

  feet
}
