// Where a body is, and where that puts a point on it.
import vectors

pub type Vec2 = vectors.Vec2<F64>
pub type Vec3 = vectors.Vec3<F64>

// Where a body or one of its segments is. In the world, z is up. On the body, x is forward, y is
// left and z is up. Angles are in radians: a positive heading turns left from the world's x axis, a
// positive pitch raises the nose, and a positive roll raises the left side.
pub data Pose { position: Vec3, heading: F64 = 0.0, pitch: F64 = 0.0, roll: F64 = 0.0 }

// Returns the place in the world of a point on the body, such as a hip.
pub fn Pose.to_world(self, point: Vec3) -> Vec3 { @axes().to_world(point) }

// A pose with its sines and cosines already worked out.
pub type Axes { origin: Vec3, forward: Vec3, left: Vec3, up: Vec3 }

internal fn Pose.axes(self) -> Axes {
  ahead = Vec3 { x: @heading.cos(), y: @heading.sin(), z: 0.0 }
  level_left = Vec3 { x: -ahead.y, y: ahead.x, z: 0.0 }
  forward = ahead * @pitch.cos() + Vec3 { x: 0.0, y: 0.0, z: @pitch.sin() }
  left = level_left * @roll.cos() + forward.cross(level_left) * @roll.sin()
  Axes { origin: @position, forward, left, up: forward.cross(left) }
}

pub fn Axes.to_world(self, point: Vec3) -> Vec3 {
  @origin + @forward * point.x + @left * point.y + @up * point.z
}

internal fn Pose.is_finite(self) -> Bool {
  @position.is_finite() and @heading.is_finite() and @pitch.is_finite() and @roll.is_finite()
}
