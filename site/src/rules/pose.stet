// How the customer holds himself. Points are measured from the middle of his lap.
import ../art/geometry { Point }

pub const floor = 215.0

// An arm or a leg, by its elbow or knee and its hand or ankle.
pub data Bend { joint: Point, end: Point }
pub Bend is vector

pub fn Bend.new(joint: Point, end: Point) -> Bend { Bend { joint, end } }

// The named bends are for the right of the figure, and this gives the same one on the left.
pub fn Bend.on_left(self) -> Bend { Bend(Point(-@joint.x, @joint.y), Point(-@end.x, @end.y)) }

pub const foot_down = Bend(Point(162, 32), Point(138, 186))
pub const knee_raised = Bend(Point(166, -62), Point(186, 100))
pub const leg_crossed = Bend(Point(112, 46), Point(-72, 4))
pub const leg_straight = Bend(Point(44, 148), Point(46, 313))

pub const hand_on_chest = Bend(Point(98, -82), Point(22, -78))
pub const hand_on_thigh = Bend(Point(108, -74), Point(116, 16))
pub const hand_waving = Bend(Point(134, -128), Point(176, -196))
pub const arm_hanging = Bend(Point(86, -70), Point(100, 8))

// `lean` is the slope of his shoulders, and `gaze` goes from -1 for left to 1 for right.
pub data Pose {
  lean: F64 = 0.0,
  gaze: F64 = 0.0,
  left_arm: Bend = hand_on_chest.on_left(),
  right_arm: Bend = hand_on_chest,
  left_leg: Bend = foot_down.on_left(),
  right_leg: Bend = foot_down,
}

pub Pose is vector

pub const standing = Pose {
  left_arm: arm_hanging.on_left(),
  right_arm: arm_hanging,
  left_leg: leg_straight.on_left(),
  right_leg: leg_straight,
}

// How he holds what he has brought, in the exercises and in the walk-ins' fidgets alike.
pub const paper_up = Bend(Point(116, -76), Point(130, -140))
pub const paper_down = Bend(Point(112, -104), Point(130, -44))
pub const fan_up = Bend(Point(112, -84), Point(140, -150))
pub const flowers_up = Bend(Point(112, -84), Point(126, -156))
pub const flowers_down = Bend(Point(104, -92), Point(40, -44))
pub const holding_ball = Bend(Point(104, -84), Point(36, -84))

pub const playing_high = Pose {
  left_arm: Bend(Point(-40, -92), Point(44, -160)),
  right_arm: Bend(Point(122, -112), Point(128, -196)),
}
