// The times in which a motion holds still. A creature may finish what it was doing at the start of
// one, and get ready to go on at the end. In between, it rests.
//
// The search counts time as progress, so left to itself it would have a leg go to and fro. All that
// a pause forbids it is decided here.
import ../course { Mark }
import ../pose { Vec2 }
import ../route { Route, whole_tick }

// A pose is held while it stays within this many step lengths and radians, since a caller's
// arithmetic may round.
const stillness = 0.001

// In swings, the shortest pause, and the time at each end of one in which a creature may stir.
const shortest_swings = 4
const stirring_swings = 12

// The most steps that a leg takes at either end of a pause.
const stirring_steps = 2

// `stirring` is either end of a pause, and has the moment at which that end begins.
type Phase = moving | stirring(Int) | resting

// A phase lasts from this moment until the next one's.
data Change { moment: Int, phase: Phase }

pub type Pauses { changes: List<Change> }

// In a rest, the feet and the lean stay as they are, and only the tempo may change.
pub fn Pauses.must_rest(self, moment: Int) -> Bool { @phase_at(moment) == :resting }

// Whether a leg may step in a beat that starts at this moment. `steps_since` is given an earlier
// moment, and returns how many steps the leg has taken from then on.
pub fn Pauses.allows_step(self, moment: Int, steps_since: fn(Int) -> Int) -> Bool {
  match @phase_at(moment) {
    :moving => true
    :stirring(start) => steps_since(start) < stirring_steps
    :resting => false
  }
}

// Whether the local rules may take over here. They bring the body upright, which would break a
// rest.
pub fn Pauses.allows_hand_over(self, mark: Mark) -> Bool {
  mark.lean == Vec2.zero() or not @must_rest(mark.moment)
}

// Returns the earliest moment that a search should go back to from this one. That's the end of the
// last rest, if any, since what follows it leaves time to get ready.
pub fn Pauses.earliest_start(self, moment: Int) -> Int {
  changes = @changes_by(moment)
  for at in reverse 1..changes.size {
    if changes[at - 1].phase == :resting { return changes[at].moment }
  }

  0
}

pub fn Pauses.of(route: Route, swing_ticks: Int, step_length: F64) -> Pauses {
  last = route.end.ceil_div(whole_tick)
  var pauses = Pauses { changes: [] }, first = 0
  for sample in 0..=last {
    if sample < last and is_held(route, first, sample + 1, step_length) { continue }
    if (sample - first) / swing_ticks >= shortest_swings {
      stirring = stirring_swings * swing_ticks * whole_tick
      pauses.add(route.moment_of(first), route.moment_of(sample), stirring)
    }

    first = sample + 1
  }

  pauses
}

fn is_held(route: Route, first: Int, sample: Int, step_length: F64) -> Bool {
  for segment in 0..route.segment_count {
    a = route.pose_at(segment, route.moment_of(first))
    b = route.pose_at(segment, route.moment_of(sample))
    turn = (a.heading - b.heading).abs() + (a.pitch - b.pitch).abs() + (a.roll - b.roll).abs()
    if not ((a.position - b.position).length() / step_length + turn <= stillness) { return false }
  }

  true
}

fn Pauses.add(edit self, from: Int, until: Int, stirring: Int) {
  // If the motion begins with the pause, there's nothing to finish.
  rest_from = if from == 0 { 0 } else { from + stirring }
  rest_until = until - stirring
  @changes.push(Change { moment: from, phase: :stirring(from) })
  if rest_from < rest_until {
    @changes.push(Change { moment: rest_from, phase: :resting })
    @changes.push(Change { moment: rest_until, phase: :stirring(rest_until) })
  }

  @changes.push(Change { moment: until, phase: :moving })
}

fn Pauses.changes_by(self, moment: Int) -> [Change] {
  @changes[..@changes.partition_point(change => change.moment <= moment)]
}

fn Pauses.phase_at(self, moment: Int) -> Phase { @changes_by(moment).last()?.phase else :moving }
