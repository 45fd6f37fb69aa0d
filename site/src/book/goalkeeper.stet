// The second exercise teaches the tight seam. Sewn where it hangs, it yields the chair.
import ../art/geometry { Point }
import ../rules/fitting { Fitting }
import ../rules/pose { Bend, Pose, holding_ball, knee_raised }
import ../rules/puppet { Outfit }
import ../rules/route { stop }
import ../rules/timetable { Timetable }
import ./staging { Exercise, entry, put, reflected, stand }

const waiting = Pose { left_arm: holding_ball.on_left(), right_arm: holding_ball }
const arm_out = Bend(Point(132, -160), Point(204, -196))

const juggling = Pose {
  lean: -0.1,
  gaze: 1.0,
  left_arm: arm_out.on_left(),
  right_arm: arm_out,
  right_leg: knee_raised,
}

const movements = Timetable {
  entries: [
    entry(0, "Holds the ball, out of habit.", waiting, moves: [
      stand(:chair, 0), put(:football, 0, -50), reflected(stand(:flag, -340)),
    ]),
    entry(5, "Raises a knee, and balances the ball.", juggling, moves: [
      put(:football, 160, -94, tilt: 0.1),
    ]),
    entry(8, "Ignores a gust of wind.", juggling, moves: [
      reflected(stand(:flag, -340, tilt: 0.5)),
    ]),
    entry(10, "Drops the ball, for once, by his ankle.", Pose { gaze: 1.0 }, moves: [
      stand(:football, 140), reflected(stand(:flag, -340)),
    ]),
  ],
  leaves_at: 15,
}

pub const exercise = Exercise {
  title: "The Raised Knee",
  customer_name: "Mr Lawson",
  brief: "Mr Lawson keeps goal, and the match has begun. The seam of his thigh hangs open while he sits, and its edges meet only when the knee is raised. Mark where it is going to be, and pause until it is.",
  hint: "Sew the shin first, from the ankle up. Then go to where the thigh is about to be, and wait for it.",
  praise: "The customer keeps a clean sheet.",
  trousers: :well_print,
  shirt: :teal_hoops,
  fitting: Fitting {
    outfit: Outfit { face: :plain_face, hat: :flat_cap },
    seams: [:tight(:right_thigh), :plain(:right_shin)],
    timetable: movements,
  },
  solution: [stop(142, 163), stop(162, 32), stop(142, -51, pause: 2), stop(70, -16)],
  special_order: [:chair, :flag, :football],
  special_solution: [
    stop(84, 54),
    stop(70, -16, pause: 6),
    stop(142, -51),
    stop(162, 32),
    stop(142, 163),
  ],
}
