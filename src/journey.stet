// Takes the body as far along its motion as it can go, and leaves it standing there.
import ./body { Body }
import ./footholds { Ground }
import ./planner { Obstacle, advance, obstacle }
import ./timeline { Timeline }

// How far the body can go, when that isn't the whole way. It has to hold still from `time` on, when
// its head has covered `distance` along its path.
pub data Halt { time: Duration, distance: F64, obstacle: Obstacle }

// Adds all of a walk's steps to a timeline that has none. Returns none if the body gets to the end.
pub fn travel(edit timeline: Timeline, take body: Body, ground: Ground) -> Halt? {
  var reached = advance(edit timeline, body, 0, ground)
  if reached == body.last_tick { return none }
  cause = obstacle(timeline, body, reached, ground)

  // The feet that are in the air were aimed from poses that the body now won't get to, so their
  // steps are planned again. If one then has nowhere to land, the body has to stop sooner still.
  while reached < body.last_tick {
    decreases body.last_tick

    body.stop_at(reached)
    resume = earliest_open_lift(timeline, body.time_of(reached))
    _ = timeline.rewind(resume)
    reached = advance(edit timeline, body, body.tick_of(resume), ground)
  }

  Halt { time: body.time_of(reached), distance: body.motion.distance_to(reached), obstacle: cause }
}

// Returns the earliest lift of a foot that hasn't landed by this time, or else the time itself.
fn earliest_open_lift(timeline: Timeline, time: Duration) -> Duration {
  var earliest = time
  for track in timeline.tracks {
    if track.steps.last() is some(step) and step.land > time { earliest = min(earliest, step.lift) }
  }

  earliest
}
