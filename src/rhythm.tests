// Takes times in tenths of a second.
fn rhythms_of(lifts: [List<Int>]) -> List<Rhythm> {
  find_rhythms(lifts.map(times => times.map(time => 100ms * time)), 10ms)
}

test "three matching cycles make a rhythm, and two don't" {
  expect rhythms_of([[0, 8, 16, 24], [2, 10, 18]])
    == [Rhythm { from: 0s, until: 2.4s, period: 800ms, phases: [0.0, 0.25] }]

  expect rhythms_of([[0, 8, 16], [2, 10, 18]]).is_empty()
}

test "a stumble at the start is left out, and a change of pace begins a new rhythm" {
  found = rhythms_of([[0, 3, 11, 19, 27, 31, 35, 39], [1, 7, 15, 23, 29, 33, 37]])
  expect found.map(rhythm => (rhythm.from, rhythm.until, rhythm.period))
    == [(300ms, 2.7s, 800ms), (2.7s, 3.9s, 400ms)]
}

test "there's no rhythm if a leg is off the beat, skips a step, adds one or starts late" {
  other: List<Int> = each([2, 11, 18], [2, 18, 26], [2, 10, 18, 21], [18, 26, 34], [])
  expect rhythms_of([[0, 8, 16, 24], other]).is_empty()
}

test "a leg that's more than a cycle behind isn't in the rhythm, however coarse the ticks are" {
  lifts: List<List<Int>> = [[24, 28, 31, 34, 37], [23, 29, 33, 37, 40]]
  expect find_rhythms(lifts.map(ticks => ticks.map(tick => 50ms * tick)), 50ms)
    .all(rhythm => rhythm.from > 50ms * 24)
}

test "legs that drift apart have no long rhythm" {
  steady = List.filled_by(40, cycle => 1s * cycle)
  slower = List.filled_by(40, cycle => 1020ms * cycle)
  expect find_rhythms([steady, slower], 10ms).all(rhythm => rhythm.until - rhythm.from <= 3s)
}

test "a leg that lifts a tick to either side of leg 0 is still in step with it" {
  steady = List.filled_by(9, cycle => 1s * (cycle + 1))
  jittery = List.filled_by(9, cycle => steady[cycle] + if cycle % 2 == 0 { 10ms } else { -10ms })
  expect find_rhythms([steady, jittery], 10ms)
    == [Rhythm { from: 1s, until: 9s, period: 1s, phases: [0.0, 0.0] }]
}
