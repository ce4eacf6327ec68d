// The rules for when a planted leg wants to lift. Whether it may is up to the planner.
import ./body { Body }
import ./track { Track }

// In strides, how far behind its resting place a foot is when its leg is stretched.
const stretched = 0.5

// A leg's wish to lift. If it's urgent, the foot is about to be out of reach.
pub data Urge { leg: Int, ticks_left: Int, is_urgent: Bool }

// Returns the legs that want to lift at this tick, with those that can wait least first. A tie goes
// to the later leg, which is usually nearer the tail.
pub fn urges(body: Body, tracks: [Track], tick: Int) -> List<Urge> {
  var found = List<Urge>()
  for leg, track in reverse tracks {
    if not track.is_done_by(body.time_of(tick)) { continue }
    is_urgent = not body.reaches(leg, tick + head_start(body), track.end())
    if is_urgent or stretch(body, track, leg, tick) >= stretched {
      found.push(Urge { leg, ticks_left: ticks_left(body, track, leg, tick), is_urgent })
    }
  }

  found.sort_by(urge => urge.ticks_left)
  found
}

// A foot gathers speed slowly, so it has to lift this many ticks before it would be out of reach.
fn head_start(body: Body) -> Int { body.swing_ticks / 4 + 1 }

// Returns, in strides, how far a planted foot is from its resting place. It's 0 unless the body is
// moving away from the foot, since otherwise the leg needn't step.
fn stretch(body: Body, track: Track, leg: Int, tick: Int) -> F64 {
  lag = body.rest(leg, tick) - track.end().xy()
  if lag.dot(body.drift(leg, tick)) > 0.0 { lag.length() / body.stride } else { 0.0 }
}

// Returns how many more ticks a planted foot stays within reach, looking two swings ahead at most.
fn ticks_left(body: Body, track: Track, leg: Int, tick: Int) -> Int {
  horizon = 2 * body.swing_ticks
  for ahead in 0..horizon {
    if not body.reaches(leg, tick + ahead + 1, track.end()) { return ahead }
  }

  horizon
}
