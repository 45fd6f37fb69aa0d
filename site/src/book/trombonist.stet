// The fifth exercise has two tight seams. Each knee rises twice, and is clear of the slide once.
import ../art/geometry { Point }
import ../rules/fitting { Fitting }
import ../rules/pose { Bend, Pose, knee_raised, playing_high }
import ../rules/puppet { Outfit }
import ../rules/route { stop }
import ../rules/timetable { Timetable }
import ./staging { Exercise, entry, put, reflected, stand }

const high_on_right = Pose { ..playing_high, gaze: 1.0 }

const low_on_right = Pose {
  gaze: 1.0,
  left_arm: Bend(Point(-78, -84), Point(8, -132)),
  right_arm: Bend(Point(132, -140), Point(84, -84)),
}

const low_on_left = Pose {
  gaze: -1.0,
  left_arm: low_on_right.right_arm.on_left(),
  right_arm: low_on_right.left_arm.on_left(),
}

const aloft = put(:trombone, 10, -190, tilt: -0.12)
const lowered = put(:trombone, 10, -190, tilt: 1.25)

const movements = Timetable {
  entries: [
    entry(0, "Tunes up.", high_on_right, moves: [stand(:chair, 0), aloft, stand(:drum, 370)]),
    entry(2, "Marks time. Left!", Pose { ..high_on_right, left_leg: knee_raised.on_left() }),
    entry(5, "Right! With a low note.", Pose { ..low_on_right, right_leg: knee_raised }, moves: [
      lowered,
    ]),
    entry(
      8,
      "Left! Another. The drum rolls in.",
      Pose { ..low_on_left, left_leg: knee_raised.on_left() },
      moves: [reflected(lowered), stand(:drum, 130)],
    ),
    entry(11, "Counts two bars’ rest.", high_on_right, moves: [aloft]),
    entry(
      14,
      "Right! This sends the drum back.",
      Pose { ..high_on_right, right_leg: knee_raised },
      moves: [stand(:drum, 370)],
    ),
    entry(22, "Halts.", high_on_right),
  ],
  leaves_at: 24,
}

pub const exercise = Exercise {
  title: "Marking Time",
  customer_name: "Sergeant Amouzou",
  brief: "Sergeant Amouzou is due in the Independence Day parade, and is marching already. Each thigh can be closed only while its knee is up. Left and right are the reader’s.",
  hint: "Sew the left thigh outward on its first beat. Go round under the seat, and wait there until the drum has gone.",
  praise: "The customer marches off, unaccompanied.",
  trousers: :wave_print,
  shirt: :pinstripe,
  fitting: Fitting {
    outfit: Outfit { face: :moustached_face, hat: :peaked_cap },
    seams: [:tight(:left_thigh), :tight(:right_thigh)],
    timetable: movements,
  },
  solution: [
    stop(-70, -16, pause: 3),
    stop(-142, -51),
    stop(-140, 85),
    stop(50, 85, pause: 3),
    stop(140, 85),
    stop(142, -51),
    stop(70, -16),
  ],
  special_order: [:trombone, :drum, :chair],
  special_solution: [
    stop(-70, -16, pause: 3),
    stop(-142, -51),
    stop(-20, -166),
    stop(150, 100),
    stop(142, -51),
    stop(70, -16),
  ],
}
