// Plans the steps of a creature with any number of legs, from local rules about when a leg may
// lift. Describe a `Creature`, sample its body's `Motion`, and give a test for solid ground. There
// are three calls, and each returns a `Walk`:
// - `walk` plans the steps for a body that keeps exactly to its motion.
// - `walk_with_leeway` also lets the body slow down and lean, so that its legs can keep up.
// - `move_footprint` moves one footprint of a walk, if every rule then still holds.

pub module

import ./src/allowance { is_allowed }
import ./src/blame
import ./src/body { Body, is_held_up, is_in_reach }
import ./src/course { Course }
import ./src/creature
import ./src/footholds { is_solid }
import ./src/footprint
import ./src/gait
import ./src/giving_way/detours
import ./src/giving_way/retrace { retrace }
import ./src/giving_way/scene { Scene }
import ./src/giving_way/stretch { Stretch }
import ./src/journey { is_on_the_way, stop_of }
import ./src/leeway as settings
import ./src/motion
import ./src/planner
import ./src/pose
import ./src/rules
import ./src/support
import ./src/timeline { Timeline, is_in_order, is_moved }
import ./src/track

pub type Vec2 = pose.Vec2
pub type Vec3 = pose.Vec3
pub type Pose = pose.Pose
pub type Motion = motion.Motion
pub type Leg = creature.Leg
pub type Creature = creature.Creature
pub type Support = support.Support
pub type Ground = footholds.Ground
pub type Leeway = settings.Leeway

pub type Footfall = track.Footfall
pub type Gait = gait.Gait
pub type GaitKind = gait.GaitKind
pub type Halt = journey.Halt
pub type Obstacle = blame.Obstacle

pub type MotionProblem = motion.MotionProblem
pub type CreatureProblem = creature.CreatureProblem
pub type LeewayProblem = settings.LeewayProblem
pub type MoveProblem = footprint.MoveProblem
pub type CannotStand = planner.CannotStand
pub type BadGround = footholds.BadGround

// The steps that carry a creature along a motion. If it can't go the whole way, `halt` says where
// the body has to stop, and the steps leave it standing there. `gaits` has each part in which
// the steps repeat, in order.
pub type Walk {
  creature: Creature,
  timeline: Timeline,
  course: Course,
  pub readonly halt: Halt?,
  pub readonly gaits: List<Gait>,
}

// Plans a walk. `ground` is given a point as seen from above, and returns the height of the solid
// ground there, or none where a foot can't stand.
pub fn walk(walker: Creature, path: Motion, ground: Ground) -> Walk
    fails CreatureProblem | CannotStand | BadGround uses nothing {
  // Two legs that wait for each other are never up together.
  claim if succeeds {
    every pair in walker.waits {
      every time: Duration {
        not (result.is_up(pair.0, time) and result.is_up(pair.1, time))
      }
    }
  }

  // A foot that isn't up is on solid ground.
  claim if succeeds {
    every leg in 0..walker.legs.size {
      every time: Duration {
        result.is_up(leg, time) or is_solid(result.foot_at(leg, time), ground)
      }
    }
  }

  // At every tick, every foot is within its leg's reach, whether it's planted or in the air.
  claim if succeeds {
    every index, leg in walker.legs {
      every tick: Int {
        if tick >= 0 {
          foot = result.foot_at(index, path.time_at(tick))
          is_in_reach(leg, path, min(tick, stop_of(result.halt, path)), foot)
        }
      }
    }
  }

  // The feet that are down support the body from each tick to the next, until it stops. Tick -1 is
  // how it stands at the start.
  claim if succeeds {
    every tick in -1..stop_of(result.halt, path) {
      feet = rules.planted_at(result.timeline.tracks, path.time_at(tick))
      is_held_up(walker, path, feet, max(tick, 0), tick + 1)
    }
  }

  // No foot lifts or lands between ticks, and none lifts once the body has stopped. So the feet
  // that supported it up to then stay where they are.
  claim if succeeds {
    rules.are_on_ticks(result.timeline.tracks, path, stop_of(result.halt, path))
  }

  // A halt is at a tick before the motion's end, and its distance is the head's at that tick.
  claim if succeeds and result.halt is some(halt) { is_on_the_way(halt, path) }

  // `walk_with_leeway` and `move_footprint` rely on these.
  claim if succeeds { result.timeline.waits == walker.waits }
  claim if succeeds { identical(result.creature, walker) }

  body = Body.new(walker, path)
  feet = planner.first_feet(body, ground)
  var timeline = Timeline.new(feet, walker.waits)
  proof rules.standing_is_sound(timeline.tracks, body, feet.map(foot => foot.xy()))
  halt = journey.travel(edit timeline, body, 0, ground)
  course = Course.on_time(path, halt?.time)
  gaits = gait.find_gaits(walker.legs, timeline.tracks, path.tick)
  Walk { creature: walker, timeline, course, halt, gaits }
}

// Plans a walk in which the body may slow down and lean, so that its legs can keep up. If `walk`
// gets to the end, this is the same walk.
pub fn walk_with_leeway(walker: Creature, path: Motion, ground: Ground, leeway: Leeway) -> Walk
    fails LeewayProblem | CreatureProblem | CannotStand | BadGround uses nothing {
  // The body keeps to its route, and never lags, leans or changes tempo by more than it may.
  claim if succeeds {
    result.course.follows(path) and is_allowed(result.course, leeway, walker)
  }

  // A walk that doesn't halt stops at the motion's end, with no lean.
  claim if succeeds and result.halt is none { result.course.is_finished() }

  // This is either the walk with no leeway, or that one halts and this one gets further. Then it
  // keeps the same rules, for the body as it really moves.
  claim if succeeds and walk(walker, path, ground) returns plain {
    identical(result, plain)
      or (plain.halt is not none
        and result.course.last_moment() > plain.course.last_moment()
        and keeps_the_rules(result, walker, result.course.motion(), ground)
        and halts_where_it_stops(result))
  }

  // Two legs that wait for each other are never up together.
  claim if succeeds {
    every pair in walker.waits {
      every time: Duration {
        not (result.is_up(pair.0, time) and result.is_up(pair.1, time))
      }
    }
  }

  // `move_footprint` relies on this.
  claim if succeeds { identical(result.creature, walker) }

  settings.validate(leeway)
  var plan = walk(walker, path, ground)
  if plan.halt is some(halt) and (leeway.longest_delay > 0s or leeway.greatest_lean > 0.0) {
    planned = Body.new(walker, path)
    scene = Scene.new(planned, plan.timeline.tracks.map(track => track.start), leeway)
    draft = Stretch.on_time(plan.course, plan.footfalls(), halt.obstacle)
    found = detours.give_way(scene, draft, ground)
    course = Course { route: plan.course.route, marks: found.paces.map(pace => pace.mark) }
    if course.last_moment() > plan.course.last_moment() {
      plan = walk_along(walker, course, scene.first_feet, found, ground)
    }
  }

  if not is_allowed(plan.course, leeway, walker) { panic("the body goes past its leeway") }
  if plan.halt is none and not plan.course.is_finished() { panic("the body stops with no halt") }
  plan
}

// The feet are on solid ground, within reach and support the body, just as `walk` claims, but for
// the motion `real`.
spec fn keeps_the_rules(plan: Walk, walker: Creature, real: Motion, ground: Ground) -> Bool {
  tracks = plan.timeline.tracks
  stop = stop_of(none, real)
  rules.are_on_ground(tracks, ground)
    and rules.are_in_reach(tracks, walker, real, stop)
    and rules.are_supporting(tracks, walker, real, stop)
    and rules.are_on_ticks(tracks, real, stop)
}

spec fn halts_where_it_stops(plan: Walk) -> Bool {
  halt = plan.halt else return true
  halt.time == plan.stop_time() and identical(halt.distance, plan.course.distance())
}

// Makes the walk that a search found, for feet that start here.
fn walk_along(
  walker: Creature,
  take course: Course,
  feet: [Vec3],
  found: Stretch,
  ground: Ground,
) -> Walk {
  claim if succeeds {
    identical(result.course, old course) and result.timeline.waits == walker.waits
  }

  claim if succeeds {
    keeps_the_rules(result, walker, result.course.motion(), ground)
  }

  claim if succeeds { halts_where_it_stops(result) }
  claim if succeeds { identical(result.creature, walker) }

  real = course.motion()
  body = Body.new(walker, real)
  timeline = retrace(body, feet, found, ground) else panic("a search's steps break a rule")
  if body.last_tick != found.paces.size - 1 { panic("there's a mark for each tick") }
  proof rules.sound_to_the_end(timeline.tracks, body)
  halt = found.obstacle.map(cause => Halt {
    time: course.stop_time(),
    distance: course.distance(),
    obstacle: cause,
  })

  gaits = gait.find_gaits(walker.legs, timeline.tracks, real.tick)
  Walk { creature: walker, timeline, course, halt, gaits }
}

// Returns a walk in which one of a leg's steps, counting from 0, lands at this point, and the leg's
// next step starts from there. All else stays as it is. `ground` is the one that the walk is on.
pub fn move_footprint(plan: Walk, leg: Int, step: Int, point: Vec2, ground: Ground) -> Walk
    fails MoveProblem | BadGround uses nothing {
  // Only that step and the leg's next one change, and no step's times.
  claim if succeeds {
    is_moved(result.timeline.tracks, plan.timeline.tracks, leg, step)
  }

  // The body's course, the gaits, any halt and the legs that wait for each other are as they were.
  claim if succeeds {
    identical(result, Walk { ..plan, timeline: result.timeline })
      and result.timeline.waits == plan.timeline.waits
  }

  // The step lands at exactly the point, at the ground's height there.
  claim if succeeds {
    foot = result.footfalls_of(leg)[step].to
    identical(foot.xy(), point) and is_solid(foot, ground)
  }

  // Every step that changes starts and lands on the ground that was given, whatever that is.
  claim if succeeds {
    every number, changed in result.footfalls_of(leg) {
      if step <= number <= step + 1 {
        is_solid(changed.from, ground) and is_solid(changed.to, ground)
      }
    }
  }

  // Two legs that wait for each other are never up together.
  claim if succeeds {
    every pair in plan.timeline.waits {
      every time: Duration {
        not (result.is_up(pair.0, time) and result.is_up(pair.1, time))
      }
    }
  }

  // A move never puts a foot off the ground or out of reach, or leaves the body unsupported.
  claim if succeeds and keeps_the_rules(plan, plan.creature, plan.course.motion(), ground) {
    keeps_the_rules(result, plan.creature, plan.course.motion(), ground)
  }

  real = plan.course.motion()
  body = Body.new(plan.creature, real) catch _ { panic("the creature has walked this course") }
  Walk { ..copy plan, timeline: footprint.moved(plan.timeline, body, leg, step, point, ground) }
}

// Returns every step in order of its lift, and then of its leg.
pub fn Walk.footfalls(self) -> List<Footfall> {
  claim is_permutation(result, @timeline.tracks.flat_map(track => track.steps))
  claim is_in_order(result)

  @timeline.footfalls()
}

// Returns one leg's steps in order.
pub fn Walk.footfalls_of(self, leg: Int) -> [Footfall] {
  claim every step in result { step.leg == leg }

  @timeline.tracks[leg].steps
}

// Returns where a foot is at any time, whether it's planted or on a swing arc.
pub fn Walk.foot_at(self, leg: Int, time: Duration) -> Vec3 {
  @timeline.tracks[leg].position_at(time)
}

// A foot is up from the moment that it lifts until just before it lands.
pub fn Walk.is_up(self, leg: Int, time: Duration) -> Bool { @timeline.tracks[leg].is_up(time) }

// Returns a segment's real pose at any time. Segment 0 is the head, or all of a rigid body.
pub fn Walk.pose_at(self, segment: Int, time: Duration) -> Pose { @course.pose_at(segment, time) }

// Returns the moment of its motion that the body is at. It's in seconds, like the time that a
// motion's `pose_at` is given.
pub fn Walk.moment_at(self, time: Duration) -> F64 {
  @course.route.seconds_at(@course.mark_at(time).moment)
}

// Returns how far the body is shifted off its route, along the world's x and y.
pub fn Walk.lean_at(self, time: Duration) -> Vec2 { @course.mark_at(time).lean }

// The body holds still from this time on, whether it has halted or got to the end.
pub fn Walk.stop_time(self) -> Duration { @course.stop_time() }

// A planted foot never moves: it's in the same place at any two times with no swing between them.
pub proof fn planted_foot_never_moves(plan: Walk, leg: Int, earlier: Duration, later: Duration) {
  require 0 <= leg < plan.timeline.tracks.size and earlier <= later
  require every step in plan.footfalls_of(leg) { step.land <= earlier or later <= step.lift }

  claim identical(plan.foot_at(leg, earlier), plan.foot_at(leg, later))
}
