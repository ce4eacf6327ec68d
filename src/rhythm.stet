// Finds the parts of a walk in which the steps repeat. It looks only at when each leg lifts.

// Fewer cycles than this could be a coincidence.
const least_cycles = 3

// A lift may be off its beat by a tick, and by one part in this many of the cycle.
const slack_parts = 25

// A part in which every leg steps once in each cycle. A cycle begins when leg 0 lifts, and each
// leg's phase is the average share of the cycle that has passed when it lifts, from 0 up to 1.
pub data Rhythm { from: Duration, until: Duration, period: Duration, phases: List<F64> }

// `lifts` has each leg's lift times in order, and `tick` is how finely they were timed.
pub fn find_rhythms(lifts: [List<Duration>], tick: Duration) -> List<Rhythm> {
  require not lifts.is_empty()

  var rhythms = List<Rhythm>(), start = 0
  while start + least_cycles < lifts[0].size {
    firsts = lifts.map(times => times.partition_point(time => time < lifts[0][start]))
    var cycles = 0
    while repeats_first(lifts, firsts, cycles, tick) { cycles += 1 }
    if cycles >= least_cycles {
      rhythms.push(average(lifts, firsts, cycles))
      start += cycles
    } else {
      start += 1
    }
  }

  rhythms
}

// Whether a cycle matches the first one, in which each leg takes its step number `firsts[leg]`.
// Comparing with the first, and not with the one before, keeps a slow drift from counting as a
// gait.
fn repeats_first(lifts: [List<Duration>], firsts: [Int], cycle: Int, tick: Duration) -> Bool {
  begin = lifts[0][firsts[0] + cycle]
  end = lifts[0].get(firsts[0] + cycle + 1) else return false
  first_begin = lifts[0][firsts[0]]
  period = lifts[0][firsts[0] + 1] - first_begin
  slack = tick + period / slack_parts
  if (end - begin - period).abs() > slack { return false }

  for leg, times in lifts {
    lift = times.get(firsts[leg] + cycle) else return false
    offset = times[firsts[leg]] - first_begin
    is_on_beat = lift <= end + slack and (lift - begin - offset).abs() <= slack
    steps_again = times.get(firsts[leg] + cycle + 1) is some(next) and next < end - slack
    if not is_on_beat or steps_again { return false }
  }

  true
}

fn average(lifts: [List<Duration>], firsts: [Int], cycles: Int) -> Rhythm {
  from = lifts[0][firsts[0]]
  until = lifts[0][firsts[0] + cycles]
  phases = List.filled_by(lifts.size, leg => {
    var offsets = 0s
    for cycle in 0..cycles {
      offsets += lifts[leg][firsts[leg] + cycle] - lifts[0][firsts[0] + cycle]
    }

    turns = offsets.float_seconds() / (until - from).float_seconds()
    turns - turns.floor()
  })

  Rhythm { from, until, period: (until - from) / cycles, phases }
}
