// Takes the body as far along its motion as it can go, and leaves it standing there.
import ./blame { Obstacle, obstacle }
import ./body { Body }
import ./footholds { Ground }
import ./motion { Motion }
import ./planner { advance }
import ./rules {
  are_in_reach, are_on_ground, are_on_ticks, are_supporting, is_sound, rewinding_keeps_sound,
  sound_is_on_ticks, sound_to_the_end, stopping_keeps_sound,
}
import ./timeline { Timeline }
import ./track { Track }

// How far back each retry starts, in quarters of a stride.
const retry_spans = [1, 2, 3, 4, 6, 8, 12, 16]

// How far the body can go, when that isn't the whole way. It has to hold still from `time` on, when
// its head has covered `distance` along its path.
pub data Halt { time: Duration, distance: F64, obstacle: Obstacle }

// The tick from which the body holds still.
pub spec fn stop_of(halt: Halt?, motion: Motion) -> Int {
  if halt is some(early) { motion.tick_at(early.time) } else { motion.last_tick() }
}

// Whether a halt is at a tick before the motion's end, and gives the head's distance at that tick.
pub spec fn is_on_the_way(halt: Halt, motion: Motion) -> Bool {
  tick = motion.tick_at(halt.time)
  0 <= tick < motion.last_tick()
    and halt.time == motion.time_at(tick)
    and identical(halt.distance, motion.route.distance_to(motion.route.moment_of(tick)))
}

// Adds all of a walk's steps from the tick `from` on. Returns none if the body gets to the end.
pub fn travel(edit timeline: Timeline, take body: Body, from: Int, ground: Ground) -> Halt? {
  proved require are_on_ground(timeline.tracks, ground) and is_sound(timeline.tracks, body, from)
  proved require body.last_tick == body.motion.last_tick()

  claim if succeeds { timeline.waits == old timeline.waits }
  claim if succeeds { are_on_ground(timeline.tracks, ground) }
  claim if succeeds {
    are_in_reach(timeline.tracks, body.creature, body.motion, stop_of(result, body.motion))
      and are_supporting(timeline.tracks, body.creature, body.motion, stop_of(result, body.motion))
  }

  claim if succeeds {
    are_on_ticks(timeline.tracks, body.motion, stop_of(result, body.motion))
  }

  claim if succeeds and result is some(halt) { is_on_the_way(halt, body.motion) }

  var reached = press_on(edit timeline, body, from, ground)
  if reached == body.last_tick {
    proof sound_to_the_end(timeline.tracks, body)
    return none
  }

  cause = obstacle(timeline, body, reached, ground)

  // The feet that are in the air were aimed from poses that the body now won't get to, so their
  // steps are planned again. If one then has nowhere to land, the body has to stop sooner still.
  while reached < body.last_tick {
    decreases body.last_tick

    // However often the end is moved, the steps are good up to where the body has got.
    invariant are_on_ground(timeline.tracks, ground) and is_sound(timeline.tracks, body, reached)

    resume = earliest_open_lift(timeline, body, reached)
    spec moving = body
    spec whole = timeline.tracks
    timeline.rewind(body.time_of(resume))
    proof rewinding_keeps_sound(timeline.tracks, whole, body, reached, resume)
    body.stop_at(reached)
    proof stopping_keeps_sound(timeline.tracks, moving, body, resume)
    reached = press_on(edit timeline, body, resume, ground)
  }

  proof sound_to_the_end(timeline.tracks, body)
  route = body.motion.route
  distance = route.distance_to(route.moment_of(reached))
  Halt { time: body.time_of(reached), distance, obstacle: cause }
}

// Adds steps from the tick `from` on, and returns the tick that the body gets to. Local rules can
// be caught out, as when the body starts at full speed and all the legs are stretched at once. So
// wherever the body gets stuck, the steps that led there are tried again in a hurry.
fn press_on(edit timeline: Timeline, body: Body, from: Int, ground: Ground) -> Int {
  proved require are_on_ground(timeline.tracks, ground) and is_sound(timeline.tracks, body, from)

  claim if succeeds { timeline.waits == old timeline.waits }
  claim if succeeds { are_on_ground(timeline.tracks, ground) }
  claim if succeeds { is_sound(timeline.tracks, body, result) }

  var reached = advance(edit timeline, body, from, ground)
  while reached < body.last_tick {
    decreases body.last_tick - reached

    reached = retry(edit timeline, body, reached, ground) else break
  }

  reached
}

// Keeps the first retry that gets past the tick `stuck`, and returns the tick that it gets to.
fn retry(edit timeline: Timeline, body: Body, stuck: Int, ground: Ground) -> Int? {
  proved require are_on_ground(timeline.tracks, ground) and is_sound(timeline.tracks, body, stuck)

  claim if succeeds { timeline.waits == old timeline.waits }
  claim if succeeds { are_on_ground(timeline.tracks, ground) }
  claim if succeeds { is_sound(timeline.tracks, body, result else stuck) }
  claim if succeeds and result is some(reached) { reached > stuck }

  for quarters in retry_spans {
    by_travel = body.tick_at_travel(body.travel_at(stuck) - F64(quarters) * body.stride / 4)
    from = max(0, min(by_travel, stuck - quarters * body.swing_ticks / 2))

    // A brief hurry only shifts the rhythm, which is often enough. Otherwise it lasts all the way.
    for hurry_until in [from + body.swing_ticks, stuck + body.swing_ticks] {
      var trial = timeline
      trial.rewind(body.time_of(from))
      proof rewinding_keeps_sound(trial.tracks, timeline.tracks, body, stuck, from)
      reached = advance(edit trial, body, from, ground, hurry_until)
      if reached > stuck {
        timeline = trial
        return reached
      }
    }

    if from == 0 { break }
  }

  none
}

// Returns the earliest lift of a foot that hasn't landed by this tick, or else the tick itself.
fn earliest_open_lift(timeline: Timeline, body: Body, tick: Int) -> Int {
  proved require is_sound(timeline.tracks, body, tick)

  claim 0 <= result <= tick
  claim every track in timeline.tracks { lands_or_lifts_late(track, body.motion, tick, result) }

  proof sound_is_on_ticks(timeline.tracks, body, tick)
  var earliest = tick
  for leg, track in timeline.tracks {
    invariant every done in timeline.tracks[..leg] {
      lands_or_lifts_late(done, body.motion, tick, earliest)
    }

    if track.steps.last() is some(step) and step.land > body.time_of(tick) {
      earliest = min(earliest, body.tick_of(step.lift))
    }
  }

  earliest
}

// Whether each step either lands by one tick, or doesn't lift before another.
spec fn lands_or_lifts_late(track: Track, motion: Motion, landed: Int, lifted: Int) -> Bool {
  every step in track.steps {
    step.land <= motion.time_at(landed) or step.lift >= motion.time_at(lifted)
  }
}
