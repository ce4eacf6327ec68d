// Takes the body as far along its motion as it can go, and leaves it standing there.
import ./body { Body }
import ./footholds { Ground }
import ./planner { Obstacle, advance, obstacle }
import ./rules { are_on_ground }
import ./timeline { Timeline }

// How far back each retry starts, in quarters of a stride.
const retry_spans = [1, 2, 3, 4, 6, 8, 12, 16]

// How far the body can go, when that isn't the whole way. It has to hold still from `time` on, when
// its head has covered `distance` along its path.
pub data Halt { time: Duration, distance: F64, obstacle: Obstacle }

// Adds all of a walk's steps to a timeline that has none. Returns none if the body gets to the end.
pub fn travel(edit timeline: Timeline, take body: Body, ground: Ground) -> Halt? {
  proved require are_on_ground(timeline.tracks, ground)

  claim if succeeds { timeline.tracks.size == old timeline.tracks.size }
  claim if succeeds { are_on_ground(timeline.tracks, ground) }

  var reached = press_on(edit timeline, body, 0, ground)
  if reached == body.last_tick { return none }
  cause = obstacle(timeline, body, reached, ground)

  // The feet that are in the air were aimed from poses that the body now won't get to, so their
  // steps are planned again. If one then has nowhere to land, the body has to stop sooner still.
  while reached < body.last_tick {
    decreases body.last_tick
    invariant are_on_ground(timeline.tracks, ground)

    body.stop_at(reached)
    resume = earliest_open_lift(timeline, body.time_of(reached))
    timeline.rewind(resume)
    reached = press_on(edit timeline, body, body.tick_of(resume), ground)
  }

  Halt { time: body.time_of(reached), distance: body.motion.distance_to(reached), obstacle: cause }
}

// Adds steps from the tick `from` on, and returns the tick that the body gets to. Local rules can
// be caught out, as when the body starts at full speed and all the legs are stretched at once. So
// wherever the body gets stuck, the steps that led there are tried again in a hurry.
fn press_on(edit timeline: Timeline, body: Body, from: Int, ground: Ground) -> Int {
  proved require are_on_ground(timeline.tracks, ground)

  claim if succeeds { timeline.tracks.size == old timeline.tracks.size }
  claim if succeeds { are_on_ground(timeline.tracks, ground) }

  var reached = advance(edit timeline, body, from, ground)
  while reached < body.last_tick {
    decreases body.last_tick - reached

    reached = retry(edit timeline, body, reached, ground) else break
  }

  reached
}

// Keeps the first retry that gets past the tick `stuck`, and returns the tick that it gets to.
fn retry(edit timeline: Timeline, body: Body, stuck: Int, ground: Ground) -> Int? {
  proved require are_on_ground(timeline.tracks, ground)

  claim if succeeds { timeline.tracks.size == old timeline.tracks.size }
  claim if succeeds { are_on_ground(timeline.tracks, ground) }
  claim if succeeds and result is some(reached) { reached > stuck }

  for quarters in retry_spans {
    by_travel = body.tick_at_travel(body.travel_at(stuck) - F64(quarters) * body.stride / 4)
    from = max(0, min(by_travel, stuck - quarters * body.swing_ticks / 2))

    // A brief hurry only shifts the rhythm, which is often enough. Otherwise it lasts all the way.
    for hurry_until in [from + body.swing_ticks, stuck + body.swing_ticks] {
      var trial = timeline
      trial.rewind(body.time_of(from))
      reached = advance(edit trial, body, from, ground, hurry_until)
      if reached > stuck {
        timeline = trial
        return reached
      }
    }

    if from == 0 { break }
  }

  none
}

// Returns the earliest lift of a foot that hasn't landed by this time, or else the time itself.
fn earliest_open_lift(timeline: Timeline, time: Duration) -> Duration {
  var earliest = time
  for track in timeline.tracks {
    if track.steps.last() is some(step) and step.land > time { earliest = min(earliest, step.lift) }
  }

  earliest
}
