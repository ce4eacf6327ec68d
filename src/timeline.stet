// The tracks of all of a creature's feet. Whatever proposes the steps, legs that wait for each
// other can't be recorded as up together.
import ./pose { Vec3 }
import ./track { Footfall, Track }

pub type Timeline { pub readonly tracks: List<Track>, pub readonly waits: List<(Int, Int)> }
  claim every pair in @waits {
    0 <= pair.0 < @tracks.size
      and 0 <= pair.1 < @tracks.size
      and pair.0 != pair.1
      and take_turns(@tracks[pair.0], @tracks[pair.1])
  }

  claim every leg, track in @tracks {
    every step in track.steps { step.leg == leg }
  }

spec fn take_turns(a: Track, b: Track) -> Bool {
  every one in a.steps {
    every other in b.steps { one.land <= other.lift or other.land <= one.lift }
  }
}

pub fn Timeline.new(feet: [Vec3], waits: [(Int, Int)]) -> Timeline {
  require waits.all(((a, b)) => 0 <= a < feet.size and 0 <= b < feet.size and a != b)

  claim result.waits == waits and result.tracks.size == feet.size
  claim every leg, track in result.tracks {
    identical(track.start, feet[leg]) and track.steps.is_empty()
  }

  Timeline { tracks: feet.map(foot => Track.new(foot)), waits }
}

// Whether the leg and all those that it waits for have finished their steps by this time.
pub fn Timeline.may_lift(self, leg: Int, time: Duration) -> Bool {
  @tracks[leg].is_done_by(time) and @waits.all(((a, b)) => {
    (a != leg or @tracks[b].is_done_by(time)) and (b != leg or @tracks[a].is_done_by(time))
  })
}

pub fn Timeline.add(edit self, step: Footfall) {
  proved require @may_lift(step.leg, step.lift)

  claim @waits == old @waits
  claim if identical(step.from, (old @tracks)[step.leg].end()) {
    is_extended(@tracks, old @tracks, step)
  }

  @tracks[step.leg].add(step)
}

pub spec fn is_extended(tracks: [Track], part: [Track], step: Footfall) -> Bool {
  tracks.size == part.size and every leg, track in tracks {
    if leg == step.leg { track.is_extended(part[leg], step) } else { identical(track, part[leg]) }
  }
}

// Removes the steps that lift at this time or later.
pub fn Timeline.rewind(edit self, time: Duration) {
  claim @waits == old @waits and is_rewound(@tracks, old @tracks, time)

  for leg in 0..@tracks.size { @tracks[leg].rewind(time) }
}

pub spec fn is_rewound(tracks: [Track], whole: [Track], time: Duration) -> Bool {
  tracks.size == whole.size and every leg, track in tracks { track.is_rewound(whole[leg], time) }
}

// No step's times change, so the legs still take turns.
pub fn Timeline.move_footprint(
  edit self,
  leg: Int,
  number: Int,
  arrival: Footfall,
  departure: Footfall?,
) {
  proved require 0 <= leg < @tracks.size and @tracks[leg].can_move(number, arrival, departure)

  claim @waits == old @waits and is_moved(@tracks, old @tracks, leg, number)
  claim identical(@tracks[leg].steps[number], arrival)
  claim if departure is some(step) { identical(@tracks[leg].steps[number + 1], step) }

  @tracks[leg].move_footprint(number, arrival, departure)
}

pub spec fn is_moved(tracks: [Track], before: [Track], leg: Int, number: Int) -> Bool {
  0 <= leg < tracks.size and tracks.size == before.size and every other, track in tracks {
    if other == leg { track.is_moved(before[leg], number) } else { identical(track, before[other]) }
  }
}

// Returns every step in order of its lift, and then of its leg.
pub fn Timeline.footfalls(self) -> List<Footfall> {
  claim is_permutation(result, @tracks.flat_map(track => track.steps))
  claim is_in_order(result)

  @tracks.flat_map(track => track.steps).sorted_by(step => (step.lift, step.leg))
}

pub spec fn is_in_order(steps: [Footfall]) -> Bool {
  every i in 1..steps.size {
    steps[i - 1].lift < steps[i].lift
      or (steps[i - 1].lift == steps[i].lift and steps[i - 1].leg <= steps[i].leg)
  }
}
