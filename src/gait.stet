// Names the rhythms of a walk, by how the steps are staggered along each side and across the body.
import ./creature { Leg }
import ./rhythm { find_rhythms }
import ./track { Track }

// Two phases are the same if they're within this share of a cycle.
const phase_slack = 0.06

pub type GaitKind =
  | hop          // All the legs step together.
  | alternating  // Each leg is half a cycle from its twin and from the next leg on its side.
  | trot         // The same, on four legs.
  | tripod       // The same, on six legs.
  | pace         // The two sides take turns.
  | bound        // The front pair and the hind pair take turns.
  | four_beat    // Four legs step one by one, and the sides alternate.
  | tetrapod     // Six legs step a third of a cycle apart along each side.
  | wave         // Steps run along each side with some other even delay.
  | unnamed

// A stretch of a walk in which every leg steps once in each cycle, for at least three cycles. A
// cycle begins when leg 0 lifts.
pub data Gait {
  kind: GaitKind,
  from: Duration,
  until: Duration,
  period: Duration,
  // For each leg, the share of the cycle that has passed when it lifts, from 0 up to 1.
  phases: List<F64>,
  // The share of the cycle that a foot spends on the ground.
  duty_factor: F64,
}

// There's a track for each leg, and every step takes the same time.
pub fn find_gaits(legs: [Leg], tracks: [Track], tick: Duration) -> List<Gait> {
  lifts = tracks.map(track => track.steps.map(step => step.lift))
  find_rhythms(lifts, tick).map(rhythm => {
    step = tracks[0].steps[0]
    Gait {
      kind: kind_of(legs, rhythm.phases),
      from: rhythm.from,
      until: rhythm.until,
      period: rhythm.period,
      phases: rhythm.phases,
      duty_factor: 1.0 - (step.land - step.lift).float_seconds() / rhythm.period.float_seconds(),
    }
  })
}

fn kind_of(legs: [Leg], phases: [F64]) -> GaitKind {
  if phases.all(phase => is_same(phase, phases[0])) { return :hop }

  // The other names are for legs that come in pairs.
  left = phases_along(legs, phases, leg => leg.rest().y > 0.0)
  right = phases_along(legs, phases, leg => leg.rest().y < 0.0)
  if left.size != right.size or left.size + right.size != legs.size { return :unnamed }

  across = right[0] - left[0]
  if left.size == 1 {
    return if is_same(across, 0.5) { :alternating } else { :unnamed }
  }

  along = left[1] - left[0]
  if not (is_even(left, along) and is_even(right, along)) { return :unnamed }
  kind_of_even(left.size, stagger(along), stagger(across))
}

// Returns the phases of the legs on one side, from the tail to the head.
fn phases_along(legs: [Leg], phases: [F64], is_on_side: fn(Leg) -> Bool) -> List<F64> {
  List
    .filled_by(legs.size, index => index)
    .filter(index => is_on_side(legs[index]))
    .sorted_by(index => (-legs[index].segment, legs[index].rest().x))
    .map(index => phases[index])
}

fn is_even(side: [F64], delay: F64) -> Bool {
  for i in 1..side.size {
    if not is_same(side[i] - side[i - 1], delay) { return false }
  }

  true
}

// How far apart two legs step, whichever goes first.
type Stagger = together | third | half | other

fn stagger(delay: F64) -> Stagger {
  if is_same(delay, 0.0) { return :together }
  if is_same(delay, 0.5) { return :half }
  if is_same(delay, 1.0 / 3) or is_same(delay, -1.0 / 3) { :third } else { :other }
}

table kind_of_even(pairs: Int, along: Stagger, across: Stagger) -> GaitKind {
  _ | :together        | :half     => :pace
  _ | :together        | _         => :unnamed
  2 | :half            | :half     => :trot
  3 | :half            | :half     => :tripod
  _ | :half            | :half     => :alternating
  2 | :half            | :together => :bound
  2 | :third or :other | :half     => :four_beat
  2 | _                | _         => :unnamed
  3 | :third           | _         => :tetrapod
  _ | _                | _         => :wave
}

// Phases go round, so 0.99 is the same as 0.01.
fn is_same(a: F64, b: F64) -> Bool { (a - b - (a - b).round()).abs() <= phase_slack }
