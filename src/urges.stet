// The rules for when a planted leg wants to lift. Whether it may is up to the planner.
//
// A leg that follows another takes its cue when that one lands, so steps run up the body in waves.
// The legs at the back have none to follow. One of them sets the pace, and the others step halfway
// between its steps. Whatever the cues, a leg lifts if it's badly stretched or about to run out of
// reach. Insects walk by much the same rules.
import ./body { Body }
import ./track { Footfall, Track }

// In strides, how far a foot may fall behind its resting place while it waits for a cue. In a
// steady walk, it lifts at a half.
const overdue = 0.75

// The cosine of the widest angle from straight back at which one leg counts as behind another.
const behind_cosine = 0.5

// A leg's wish to lift. If it's urgent, the foot is about to be out of reach.
pub data Urge { leg: Int, ticks_left: Int, is_urgent: Bool }

// Returns the legs that want to lift at this tick, with those that can wait least first. A tie goes
// to the later leg, which is usually nearer the tail. In a hurry, legs don't wait for their cues.
pub fn urges(body: Body, tracks: [Track], tick: Int, is_hurried: Bool) -> List<Urge> {
  var found = List<Urge>()
  for leg, track in reverse tracks {
    if not track.is_done_by(body.time_of(tick)) { continue }

    // A body that shakes may take a foot out of reach only briefly, so the next tick counts too.
    is_urgent = not body.reaches(leg, tick + head_start(body), track.end())
      or not body.keeps_reach(leg, tick, track.end())
    lag = strides_behind(body, track, leg, tick)
    is_due = lag > 0.0 and (is_hurried or lag >= overdue or has_cue(body, tracks, leg, tick))
    if is_urgent or is_due {
      found.push(Urge { leg, ticks_left: ticks_left(body, track, leg, tick), is_urgent })
    }
  }

  found.sort_by(urge => urge.ticks_left)
  found
}

fn has_cue(body: Body, tracks: [Track], leg: Int, tick: Int) -> Bool {
  if leg_behind(body, leg, tick) is some(leader) {
    step = step_to_follow(tracks[leader], tracks[leg]) else return false
    return step.land <= body.time_of(tick)
  }

  if opposite_leg(body, leg, tick) is some(leader) {
    step = step_to_follow(tracks[leader], tracks[leg]) else return false
    lifted_at = body.travel_at(body.tick_of(step.lift))
    return body.travel_at(tick) >= (lifted_at + due_at(body, tracks[leader])) / 2
  }

  body.travel_at(tick) >= due_at(body, tracks[leg])
}

// Returns the leader's latest step, unless the follower has stepped since.
fn step_to_follow(leader: Track, follower: Track) -> Footfall? {
  step = try leader.steps.last()
  if follower.is_done_by(step.lift) { step } else { none }
}

// Returns the body's travel by which a foot has had a whole stride. One that hasn't stepped yet
// began in the middle of its stride.
fn due_at(body: Body, track: Track) -> F64 {
  step = track.steps.last() else return body.stride / 2
  body.travel_at(body.tick_of(step.land)) + body.stride
}

// Returns the nearest neighbor that's behind a leg. That goes by where the leg is heading, so that
// waves also run the right way when the body backs up or goes sideways.
fn leg_behind(body: Body, leg: Int, tick: Int) -> Int? {
  heading = try body.drift(leg, tick).normalize()
  var nearest: Int? = none, nearest_distance = F64.infinity()
  for other in body.neighbors[leg] {
    gap = body.rest(leg, tick) - body.rest(other, tick)
    if gap.dot(heading) > behind_cosine * gap.length() and gap.length() < nearest_distance {
      nearest = other
      nearest_distance = gap.length()
    }
  }

  nearest
}

// Returns the neighbor that a leg at the back alternates with. It's always a later leg, so that two
// can't each wait for the other's cue.
fn opposite_leg(body: Body, leg: Int, tick: Int) -> Int? {
  body.neighbors[leg].filter(other => other > leg and leg_behind(body, other, tick) is none).min()
}

// A foot gathers speed slowly, so it has to lift this many ticks before it would be out of reach.
// That leaves it at least a quarter of a swing to spare.
fn head_start(body: Body) -> Int { body.swing_ticks.ceil_div(4) + 1 }

// Returns how far a planted foot is from its resting place. It's 0 unless the body is
// moving away from the foot, since otherwise the leg needn't step.
fn strides_behind(body: Body, track: Track, leg: Int, tick: Int) -> F64 {
  lag = body.rest(leg, tick) - track.end().xy()
  if lag.dot(body.drift(leg, tick)) > 0.0 { lag.length() / body.stride } else { 0.0 }
}

// Returns how many more ticks a planted foot stays within reach, looking two swings ahead at most.
fn ticks_left(body: Body, track: Track, leg: Int, tick: Int) -> Int {
  horizon = 2 * body.swing_ticks
  for ahead in 0..horizon {
    if not body.reaches(leg, tick + ahead + 1, track.end()) { return ahead }
  }

  horizon
}
