// Names the rhythms of a walk, by how the steps are staggered along each side and across the body.
import ./creature { Leg }
import ./rhythm { Rhythm, find_rhythms }
import ./track { Track }

// Two phases are the same if they're within this share of a cycle.
const phase_slack = 0.06

// Hop, trot, tripod, pace and bound say that groups of legs step together. In every cycle of such a
// gait, each group has a moment when all of its legs are in the air.
pub type GaitKind =
  | hop          // All the legs step together.
  | alternating  // Each leg is half a cycle from its twin and from the next leg on its side.
  | trot         // The same, on four legs.
  | tripod       // The same, on six legs.
  | pace         // The two sides take turns.
  | bound        // The front pair and the hind pair take turns.
  | four_beat    // Four legs step one by one, and the sides alternate.
  | tetrapod     // Six legs step a third of a cycle apart along each side.
  | wave         // Steps run along each side with some other even delay.
  | unnamed

// A part of a walk in which every leg steps once in each cycle, for at least three cycles. A
// cycle begins when leg 0 lifts.
pub data Gait {
  kind: GaitKind,
  from: Duration,
  until: Duration,
  period: Duration,
  // For each leg, the share of the cycle that has passed when it lifts, from 0 up to 1.
  phases: List<F64>,
  // The share of the cycle that a foot spends on the ground.
  duty_factor: F64,
}

// There's a track for each leg, and every step takes the same time.
pub fn find_gaits(legs: [Leg], tracks: [Track], tick: Duration) -> List<Gait> {
  lifts = tracks.map(track => track.steps.map(step => step.lift))
  find_rhythms(lifts, tick).map(rhythm => {
    step = tracks[0].steps[0]
    swing = (step.land - step.lift).float_seconds() / rhythm.period.float_seconds()
    Gait {
      kind: kind_of(legs, rhythm.phases, swing, group => are_up_together(group, tracks, rhythm)),
      from: rhythm.from,
      until: rhythm.until,
      period: rhythm.period,
      phases: rhythm.phases,
      duty_factor: 1.0 - swing,
    }
  })
}

// Whether every cycle has a moment when all of a group's legs are in the air.
fn are_up_together(group: [Int], tracks: [Track], rhythm: Rhythm) -> Bool {
  var begin = rhythm.from
  while begin < rhythm.until {
    end = tracks[0].next_lift(begin) else panic("a cycle ends when leg 0 lifts again")
    var time = begin
    while group.first_where(leg => not tracks[leg].is_up(time)) is some(planted) {
      time = tracks[planted].next_lift(time) else return false
      if time >= end { return false }
    }

    begin = end
  }

  true
}

// `swing` is the share of the cycle that a foot spends in the air.
fn kind_of(legs: [Leg], phases: [F64], swing: F64, is_together: fn([Int]) -> Bool) -> GaitKind {
  all = List.filled_by(legs.size, index => index)
  if phases.all(phase => is_same(phase, phases[0])) and is_together(all) { return :hop }

  // The other names are for legs that come in pairs. Each side is listed from the tail to the head.
  from_tail = all.sorted_by(index => (-legs[index].segment, legs[index].rest().x))
  left = from_tail.filter(index => legs[index].rest().y > 0.0)
  right = from_tail.filter(index => legs[index].rest().y < 0.0)
  if left.size != right.size or left.size + right.size != legs.size { return :unnamed }

  pairs = left.size
  across = stagger(phases[right[0]] - phases[left[0]])
  if pairs == 1 {
    return if across == :half { :alternating } else { :unnamed }
  }

  along = phases[left[1]] - phases[left[0]]
  unevenness = max(unevenness_of(left, phases, along), unevenness_of(right, phases, along))
  if unevenness > phase_slack { return :unnamed }

  kind = kind_of_even(pairs, stagger(along), across)
  groups = groups_of(kind, left, right)
  if groups is some((one, other)) and is_together(one) and is_together(other) { return kind }

  // The legs step in turn. A long pause brings their phases close together, so a short lag between
  // them is measured against the swing, which the pause doesn't change.
  lag = apart(along, if kind is :trot | :tripod | :bound { 0.5 } else { 0.0 })
  if unevenness > max(swing / 2, lag / 4) { return :unnamed }
  if lag > phase_slack { return kind }
  if lag > swing / F64(pairs) { kind_of_even(pairs, :other, across) } else { :unnamed }
}

// Returns the most by which the delay from one leg of a side to the next differs from this one.
fn unevenness_of(side: [Int], phases: [F64], delay: F64) -> F64 {
  var most = 0.0
  for i in 1..side.size {
    most = max(most, apart(phases[side[i]] - phases[side[i - 1]], delay))
  }

  most
}

// Returns the two groups of legs that take turns, if the name says that there are such groups.
fn groups_of(kind: GaitKind, left: [Int], right: [Int]) -> (List<Int>, List<Int>)? {
  match kind {
    :pace => (left, right)
    :bound => ([left[0], right[0]], [left[1], right[1]])
    :trot => ([left[0], right[1]], [right[0], left[1]])
    :tripod => ([left[0], right[1], left[2]], [right[0], left[1], right[2]])
    :hop | :alternating | :four_beat | :tetrapod | :wave | :unnamed => none
  }
}

// How far apart two legs step, whichever goes first.
type Stagger = together | third | half | other

fn stagger(delay: F64) -> Stagger {
  if is_same(delay, 0.0) { return :together }
  if is_same(delay, 0.5) { return :half }
  if is_same(delay, 1.0 / 3) or is_same(delay, -1.0 / 3) { :third } else { :other }
}

table kind_of_even(pairs: Int, along: Stagger, across: Stagger) -> GaitKind {
  _ | :together        | :half     => :pace
  _ | :together        | _         => :unnamed
  2 | :half            | :half     => :trot
  3 | :half            | :half     => :tripod
  _ | :half            | :half     => :alternating
  2 | :half            | :together => :bound
  2 | :third or :other | :half     => :four_beat
  2 | _                | _         => :unnamed
  3 | :third           | _         => :tetrapod
  _ | _                | _         => :wave
}

fn is_same(a: F64, b: F64) -> Bool { apart(a, b) <= phase_slack }

// Phases go round, so 0.99 is 0.02 from 0.01.
fn apart(a: F64, b: F64) -> F64 { (a - b - (a - b).round()).abs() }
