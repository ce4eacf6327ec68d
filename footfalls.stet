// Plans the steps of a creature with any number of legs, from local rules about when a leg may
// lift.

pub module

import ./src/creature
import ./src/motion
import ./src/support

pub type Vec2 = motion.Vec2
pub type Vec3 = motion.Vec3
pub type Pose = motion.Pose
pub type Motion = motion.Motion
pub type MotionProblem = motion.MotionProblem
pub type Support = support.Support
pub type Leg = creature.Leg
pub type Creature = creature.Creature
pub type CreatureProblem = creature.CreatureProblem
