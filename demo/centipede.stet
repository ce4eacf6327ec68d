// Prints an animated SVG of a centipede with forty legs, which winds its way between puddles.
import footfalls { Creature, Leg, Motion, Pose, Vec2, Walk, walk }
import vectors { vec2, vec3 }

// Lengths are in the picture's pixels.
const segment_count = 20
const segment_length = 20.0
const speed = 40.0

// The film starts once the wave has had time to run from the tail to the head.
const film_start = 9s
const film_length = 12s
const frame_time = 40ms

data Puddle { center: Vec2, radius: F64 }

const puddles = [
  Puddle { center: vec2(265.0, 88.0), radius: 26.0 },
  Puddle { center: vec2(490.0, 168.0), radius: 19.0 },
  Puddle { center: vec2(640.0, 238.0), radius: 24.0 },
  Puddle { center: vec2(810.0, 100.0), radius: 17.0 },
]

fn ground(point: Vec2) -> F64? {
  if puddles.any(puddle => (point - puddle.center).length() < puddle.radius) { none } else { 0.0 }
}

// Each segment follows the head along the same winding trail.
fn pose_at(seconds: F64, segment: Int) -> Pose {
  x = 90.0 + speed * seconds - segment_length * F64(segment)
  Pose {
    position: vec3(x, 160.0 + 45 * (x / 80).sin(), 10.0),
    heading: (45 * (x / 80).cos()).atan2(80.0),
  }
}

fn centipede() -> Creature {
  left_legs = List.filled_by(segment_count, segment => {
    Leg { hip: vec3(0.0, 8.0, 0.0), reach: 42.0, spread: vec2(0.0, 24.0), segment }
  })

  Creature { ..Creature.paired(left_legs), stride: 26.0, swing_time: 120ms, step_height: 8.0 }
}

// Animates an attribute, given its value at each time.
fn animation(attribute: Str, value_at: fn(Duration) -> Text) -> Text {
  values =
    List.filled_by(film_length / frame_time + 1, frame => value_at(film_start + frame_time * frame))
  "<animate attributeName='{attribute}' values='{values.join(";")}' dur='{film_length}' repeatCount='indefinite'/>"
}

fn coordinates(point: Vec2) -> Text { "{point.x.to_fixed(1)},{point.y.to_fixed(1)}" }

// A leg turns orange while it's up.
fn draw_leg(plan: Walk, index: Int, leg: Leg) -> Text {
  points = animation("points", time => {
    pose = pose_at(time.float_seconds(), leg.segment)
    hip = pose.to_world(leg.hip).xy()
    foot = plan.foot_at(index, time).xy()
    knee = hip.mix(foot, 0.45).mix(pose.to_world(leg.hip * 3.5).xy(), 0.5)
    [hip, knee, foot].map(coordinates).join(" ")
  })

  color = animation("stroke", time => if plan.is_up(index, time) { "#f08a24" } else { "#4a2c1a" })
  "<polyline stroke-width='3'>{points}{color}</polyline>"
}

fn draw_segment(segment: Int) -> Text {
  points = animation("points", time => {
    pose = pose_at(time.float_seconds(), segment)
    [-4.0, 4.0].map(x => coordinates(pose.to_world(vec3(x, 0.0, 0.0)).xy())).join(" ")
  })

  color = if segment == 0 { "#a8321e" } else if segment % 2 == 0 { "#6b3a1e" } else { "#8a4d26" }
  "<polyline stroke='{color}' stroke-width='22'>{points}</polyline>"
}

fn main() {
  creature = centipede()
  plan = walk(creature, Motion.segmented(segment_count, film_start + film_length, pose_at), ground)
  if plan.halt is some(halt) {
    Log.line("the centipede is stuck at {halt.time}: {halt.obstacle}")
  }

  var shapes = List<Text>()
  for Puddle { center, radius } in puddles {
    shapes.push("<circle cx='{center.x}' cy='{center.y}' r='{radius}' fill='#8fc1dd'/>")
  }

  for index, leg in creature.legs { shapes.push(draw_leg(plan, index, leg)) }
  for segment in reverse 0..segment_count { shapes.push(draw_segment(segment)) }
  picture = """
    <svg xmlns="http://www.w3.org/2000/svg" viewBox="0 0 1000 320" fill="none" stroke-linecap="round" stroke-linejoin="round">
    <rect width="1000" height="320" fill="#f1e8d4"/>{shapes.join("")}</svg>
    """

  Console.print(picture)
}
