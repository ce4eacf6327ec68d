// A finished walk doesn't show the attempt that got stuck, so this looks at one as it was then.
import ./tests/audits/geometry { is_surely_supported, placed }
import ./tests/fixtures/dash { Dash }
import ./tests/fixtures/oddities { Anatomy, Wander }
import ./tests/fixtures/ranges { Level }
import ./tests/fixtures/zoo { level }

// The body holds still once the dash is over.
fn poses_at(dash: Dash, time: Duration) -> List<Pose> {
  seconds = min(time, dash.duration).float_seconds()
  List.filled_by(dash.segment_count, segment => dash.pose_at(seconds, segment))
}

fn expect_true_obstacle(anatomy: Anatomy, wander: Wander) {
  dash = Dash.gradual(anatomy, wander, none)
  walker = dash.creature
  tick = dash.tick
  path = dash.motion()
  body = Body.new(walker, path)
  var timeline = Timeline.new(planner.first_feet(body, level), walker.waits)
  stuck = planner.advance(edit timeline, body, 0, level)
  if stuck == body.last_tick { return }

  cause = blame.obstacle(timeline, body, stuck, level)
  course = Course.on_time(path, none)
  attempt = Walk { creature: walker, timeline, course, halt: none, gaits: [] }
  now = tick * stuck
  next = poses_at(dash, now + tick)
  stretched = List.filled_by(walker.legs.size, leg => leg).filter(leg => {
    hip = placed(next[walker.legs[leg].segment], walker.legs[leg].hip)
    (attempt.foot_at(leg, now + tick) - hip).length() > walker.legs[leg].reach
  })

  last_swing = List.filled_by(body.swing_ticks + 1, back => max(now - tick * back, 0s))
  match cause {
    :off_balance => {
      expect stretched.is_empty()
      expect [poses_at(dash, now), next].any(
        poses => not is_surely_supported(walker, attempt, poses, now)
      )
    }
    :kept_waiting(leg) => {
      expect stretched.has(leg)
      expect walker.waits.any(
        ((a, b)) => (a == leg or b == leg) and last_swing.any(time => {
          attempt.is_up(a + b - leg, time) and not attempt.is_up(leg, time)
        })
      )
    }
    :needed_for_support(leg) => {
      expect stretched.has(leg)
      expect last_swing.any(
        time => List.filled_by(body.swing_ticks + 1, on => time + tick * on).any(later => {
          not is_surely_supported(walker, attempt, poses_at(dash, later), time, without: leg)
        })
      )
    }
    :no_foothold(leg) => { expect stretched.has(leg) }
  }
}

test "what's said to have held a leg back really did" (anatomy: Anatomy, wander: Wander) {
  set_time_limit(120s)
  expect_true_obstacle(anatomy, wander)
}

test "a leg that can't keep up with a spin isn't blamed for another that's stuck" {
  extras: [Level; 9] = [0, 2, 0, 0, 0, 0, 0, 0, 0]
  expect_true_obstacle(
    Anatomy {
      leg_count: 7,
      extras,
      waits: [],
      stride: 0,
      swing: 3,
      margin: none,
      joints: 0,
      center: [0, 0, 0],
    },
    Wander { speed: 0, turn: 4, sway: 1, bob: 0, bend: 0, tick: 2, length: 0 },
  )
}

test "a center of mass that comes exactly to the edge of the feet may be said to be off balance" {
  extras: [Level; 9] = [0, 0, 0, 0, 0, 1, 0, 0, 0]
  waits: List<(u8, u8)> = [(4, 3), (5, 2)]
  expect_true_obstacle(
    Anatomy {
      leg_count: 6,
      extras,
      waits,
      stride: 1,
      swing: 2,
      margin: 0,
      joints: 0,
      center: [0, 0, 0],
    },
    Wander { speed: 2, turn: 0, sway: 0, bob: 1, bend: 0, tick: 1, length: 0 },
  )
}
