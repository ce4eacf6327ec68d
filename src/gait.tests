import vectors { vec3 }

import ./track { Footfall }
import /tests/fixtures/ranges { Pairs }
import /tests/fixtures/zoo { with_pairs }

// The phases are left and then right, for each pair from the head to the tail.
fn named(phases: [F64]) -> GaitKind { named_on(with_pairs(phases.size / 2).legs, phases) }

// A swing takes a fifth of the cycle, so legs that have the same phase are up together.
fn named_on(legs: [Leg], phases: [F64]) -> GaitKind { kind_of(legs, phases, 0.2, _ => true) }

test "the textbook gaits of two and four legs get their names" {
  expect named([0.0, 0.98]) == :hop
  expect named([0.0, 0.5]) == :alternating
  expect named([0.0, 0.5, 0.5, 0.0]) == :trot
  expect named([0.0, 0.5, 0.0, 0.5]) == :pace
  expect named([0.0, 0.0, 0.5, 0.5]) == :bound
  expect named([0.0, 0.5, 0.75, 0.25]) == :four_beat
}

test "the textbook gaits of six or more legs get their names" {
  expect named([0.0, 0.5, 0.5, 0.0, 0.0, 0.5]) == :tripod
  expect named([0.0, 0.67, 0.67, 0.33, 0.33, 0.0]) == :tetrapod
  expect named([0.0, 0.5, 0.83, 0.33, 0.67, 0.17]) == :wave
  expect named([0.0, 0.5, 0.5, 0.0, 0.0, 0.5, 0.5, 0.0]) == :alternating
}

test "a limp, an uneven wave and an odd leg have no name" {
  expect named([0.0, 0.3]) == :unnamed
  expect named([0.0, 0.5, 0.9, 0.4, 0.6, 0.1]) == :unnamed

  tail = Leg { hip: vec3(-1.0, 0.0, 0.0), reach: 1.0 }
  expect named_on(with_pairs(1).legs + [tail], [0.0, 0.5, 0.25]) == :unnamed
}

test "the order in which the legs are listed doesn't matter" {
  legs = with_pairs(2).legs
  expect named_on([legs[0], legs[3], legs[1], legs[2]], [0.0, 0.0, 0.5, 0.5]) == :trot
}

// Names a walk from each leg's lift times. A swing takes 200 ms.
fn name_of_lifts(lifts: [List<Duration>]) -> GaitKind? {
  spot = vec3(0.0, 0.0, 0.0)
  var tracks = List.filled(lifts.size, Track.new(spot))
  for leg, times in lifts {
    for lift in times {
      if not tracks[leg].is_done_by(lift) { panic("a leg's steps can't overlap") }
      tracks[leg].add(Footfall { leg, lift, land: lift + 200ms, from: spot, to: spot, height: 0.0 })
    }
  }

  find_gaits(with_pairs(lifts.size / 2).legs, tracks, 10ms).first()?.kind
}

// Takes each leg's lift in milliseconds, in a cycle of 10 s.
fn slow_lifts(offsets: [Int]) -> List<List<Duration>> {
  offsets.map(offset => List.filled_by(9, cycle => 10s * (cycle + 1) + 1ms * offset))
}

test "slow legs step together if their swings overlap at all" {
  lag = each(-190, 0, 190)
  expect name_of_lifts(slow_lifts([0, lag])) == :hop
  expect name_of_lifts(slow_lifts([0, 5000, lag, 5000])) == :pace
  expect name_of_lifts(slow_lifts([0, lag, 5000, 5000])) == :bound
  expect name_of_lifts(slow_lifts([0, 5000, 5000, lag])) == :trot
  expect name_of_lifts(slow_lifts([0, 5000, 5000, lag, 0, 5000])) == :tripod
}

test "a leg that lifts just as another lands isn't together with it" {
  expect name_of_lifts(slow_lifts([0, 200])) == :unnamed
  expect name_of_lifts(slow_lifts([0, 5000, 0, 5200])) == :unnamed
  expect name_of_lifts(slow_lifts([0, 0, 5000, 5200])) == :unnamed
  expect name_of_lifts(slow_lifts([0, 5000, 4800, -200])) == :four_beat
  expect name_of_lifts(slow_lifts([0, 5000, 5000, 0, 0, 5200])) == :unnamed
}

test "a side isn't together if each leg only overlaps the next" {
  expect name_of_lifts(slow_lifts([0, 5000, -120, 4880, -240, 4760])) == :wave
}

test "one cycle in which the legs aren't together costs a gait its name" {
  var lifts = slow_lifts([0, 5000, 0, 5000])
  lifts[each(2, 3)][each(0..8)] += 200ms
  expect name_of_lifts(lifts) == :unnamed
}

type Swings = Int where -2 <= it <= 2

// A round of steps runs along each side, with `along` swings from each leg to the next, but one leg
// is `late` by some more. The right side is `across` swings after the left, or else half a cycle.
data Round { pairs: Pairs, along: Swings, across: Swings?, late: (u8, Swings)? }

fn name_of_round(round: Round, period: Duration) -> GaitKind? {
  name_of_lifts(List.filled_by(2 * round.pairs, leg => {
    var lift = period + 200ms * round.along * (leg / 2)
    if leg % 2 == 1 {
      lift += round.across.map(swings => 200ms * swings) else (period / 2)
    }

    // The hind legs are never late, since they set how far apart the sides are.
    if round.late is some((which, swings)) and Int(which) % 6 == leg and leg / 2 < round.pairs - 1 {
      lift += 200ms * swings
    }

    List.filled_by(6, cycle => lift + period * cycle)
  }))
}

test "the pause after a round of steps doesn't change its name" (round: Round, pause: u8) {
  expect name_of_round(round, 3.2s) is not none
  expect name_of_round(round, 3.2s + 1s * Int(pause)) == name_of_round(round, 3.2s)
}
