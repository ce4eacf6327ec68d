// Where one foot is over time. A foot only moves along the arc of a footfall, and each footfall
// starts where the last one ended.
import ./pose { Vec3 }

// A steep step only moves up or down for this share of its time, at each end.
const upright_share = 0.125

// One step. The foot leaves `from` at the time `lift`, and is planted at `to` from the time `land`.
// Halfway, it's `height` above the straight line between them.
pub data Footfall {
  leg: Int,
  lift: Duration,
  land: Duration,
  from: Vec3,
  to: Vec3,
  height: F64,
  // Whether the foot goes straight up before it moves across, and comes straight down afterward.
  // That takes it over an edge, however near to the edge it stands.
  is_steep: Bool = false,
} where 0s <= lift < land

// Returns the foot's place on the swing arc, or the nearer end for a time outside the swing.
pub fn Footfall.position_at(self, time: Duration) -> Vec3 {
  if time <= @lift { return @from }
  if time >= @land { return @to }
  @arc(F64((time - @lift).micros()) / F64((@land - @lift).micros()))
}

// Returns the point on the swing arc at a fraction of the swing's time, from 0 to 1. The foot
// leaves and meets the ground vertically, so that it doesn't scuff.
pub fn Footfall.arc(self, fraction: F64) -> Vec3 {
  crossing = if @is_steep {
    ((fraction - upright_share) / (1.0 - 2 * upright_share)).clamp(0.0, 1.0)
  } else {
    fraction
  }

  @base(crossing) + Vec3 { x: 0.0, y: 0.0, z: @height * rise(fraction) }
}

// Returns the most that the foot can stray from a straight and steady move, during any part of the
// swing that takes this fraction of its time.
internal fn Footfall.stray_during(self, span: F64) -> F64 {
  // It's at most an eighth of the greatest acceleration, times the square of the span. That
  // acceleration is 6 for each unit that `base` moves, and 8 for each unit of `rise`.
  crossing_time = if @is_steep { 1.0 - 2 * upright_share } else { 1.0 }
  acceleration = 6 * (@to - @from).length() / (crossing_time * crossing_time) + 8 * @height
  acceleration * span * span / 8
}

// Returns the point under the foot on the straight line between the ends, at a fraction of the time
// in which it moves across.
internal fn Footfall.base(self, crossing: F64) -> Vec3 {
  // A mix can be rounded to just past its end, where there may be an edge.
  if crossing == 1.0 { @to } else { @from.mix(@to, crossing * crossing * (3.0 - 2.0 * crossing)) }
}

// The share of its height that the foot has at a fraction of the time in which it moves across.
internal fn Footfall.rise_at(self, crossing: F64) -> F64 {
  rise(if @is_steep { upright_share + crossing * (1.0 - 2 * upright_share) } else { crossing })
}

// The share of its height that an arc has at a fraction of its time.
fn rise(fraction: F64) -> F64 { 4.0 * fraction * (1.0 - fraction) }

pub type Track { pub readonly start: Vec3, pub readonly steps: List<Footfall> }
  claim every later in 0..@steps.size {
    every earlier in 0..later { @steps[earlier].land <= @steps[later].lift }
  }

  claim every i, step in @steps {
    identical(step.from, if i == 0 { @start } else { @steps[i - 1].to })
  }

pub fn Track.new(start: Vec3) -> Track { Track { start, steps: [] } }

// Where the foot is once all of its steps are done.
pub fn Track.end(self) -> Vec3 { @steps.last()?.to else @start }

// Whether all of the foot's steps are done by this time.
pub fn Track.is_done_by(self, time: Duration) -> Bool {
  claim result == every step in @steps { step.land <= time }

  last = @steps.last() else return true
  last.land <= time
}

// Adds a step from wherever the foot is.
pub fn Track.add(edit self, step: Footfall) {
  proved require @is_done_by(step.lift)

  claim @is_extended(old self, Footfall { ..step, from: (old self).end() })

  @steps.push(Footfall { ..step, from: @end() })
}

// Whether this track is another with one more step.
pub spec fn Track.is_extended(self, part: Track, step: Footfall) -> Bool {
  identical(@start, part.start) and identical(@steps, part.steps + [step])
}

// Removes the steps that lift at this time or later.
pub fn Track.rewind(edit self, time: Duration) {
  claim @is_rewound(old self, time)

  @steps.truncate(@steps.partition_point(step => step.lift < time))
}

// Whether this track has just those of another's steps that lift before this time.
pub spec fn Track.is_rewound(self, whole: Track, time: Duration) -> Bool {
  identical(@start, whole.start)
    and @steps.size <= whole.steps.size
    and identical(@steps, whole.steps[..@steps.size])
    and every i, step in whole.steps { (i < @steps.size) == (step.lift < time) }
}

// Moves one footprint, by replacing the step that lands there and the one that leaves, if any.
pub fn Track.move_footprint(edit self, number: Int, arrival: Footfall, departure: Footfall?) {
  proved require @can_move(number, arrival, departure)

  claim @is_moved(old self, number) and identical(@steps[number], arrival)
  claim if departure is some(step) { identical(@steps[number + 1], step) }

  @steps[number] = arrival
  if departure is some(step) { @steps[number + 1] = step }
}

// Whether these steps differ from the track's own only in the footprint between them, and in their
// arcs.
pub spec fn Track.can_move(self, number: Int, arrival: Footfall, departure: Footfall?) -> Bool {
  0 <= number < @steps.size
    and is_same_turn(arrival, @steps[number])
    and identical(arrival.from, @steps[number].from)
    and (departure is none) == (number + 1 == @steps.size)
    and if departure is some(step) {
      is_same_turn(step, @steps[number + 1])
        and identical(step.from, arrival.to)
        and identical(step.to, @steps[number + 1].to)
    }
}

// Whether this track differs from another only in where one step lands and the next one starts, and
// in those two steps' arcs.
pub spec fn Track.is_moved(self, before: Track, number: Int) -> Bool {
  0 <= number < @steps.size
    and @steps.size == before.steps.size
    and identical(@start, before.start)
    and every i, step in @steps {
      was = before.steps[i]
      step.lift == was.lift
        and step.land == was.land
        and (i == number or identical(step.to, was.to))
        and (i == number or i == number + 1 or identical(step, was))
    }
}

// Whether two steps are of the same leg, and lift and land at the same times.
pub fn is_same_turn(a: Footfall, b: Footfall) -> Bool {
  a.leg == b.leg and a.lift == b.lift and a.land == b.land
}

pub fn Track.is_up(self, time: Duration) -> Bool {
  claim result == any step in @steps { step.lift <= time < step.land }

  begun = @count_begun(time)
  begun > 0 and time < @steps[begun - 1].land
}

pub fn Track.position_at(self, time: Duration) -> Vec3 {
  begun = @count_begun(time)
  if begun == 0 { @start } else { @steps[begun - 1].position_at(time) }
}

// Returns where the foot stands at this time, or none if it's up.
pub fn Track.planted_foot(self, time: Duration) -> Vec3? {
  claim if result is some(foot) {
    not @is_up(time) and identical(foot, @position_at(time))
  } else {
    @is_up(time)
  }

  // The planner only asks about the latest step, and often, so that's answered without a search.
  if @is_done_by(time) { return @end() }
  if @steps[@steps.size - 1].lift <= time or @is_up(time) { none } else { @position_at(time) }
}

// Returns the first lift that's after this time.
pub fn Track.next_lift(self, time: Duration) -> Duration? { @steps.get(@count_begun(time))?.lift }

// Returns how many steps have lifted by this time.
fn Track.count_begun(self, time: Duration) -> Int {
  claim 0 <= result <= @steps.size
  claim every i, step in @steps { (i < result) == (step.lift <= time) }

  @steps.partition_point(step => step.lift <= time)
}

// A step makes no difference until it has lifted.
pub proof fn rewinding_keeps_the_past(part: Track, whole: Track, cut: Duration, time: Duration) {
  require part.is_rewound(whole, cut) and time <= cut

  claim identical(part.position_at(time), whole.position_at(time))
  claim time == cut or part.is_up(time) == whole.is_up(time)
}
