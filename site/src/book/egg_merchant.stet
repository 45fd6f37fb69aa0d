// The third exercise shows that the tailor won't sew through the living, and that the way from one
// seam to the next is sewn too.
import ../art/geometry { Point }
import ../rules/fitting { Fitting }
import ../rules/pose { Bend, Pose, fan_up, hand_on_thigh, hand_waving }
import ../rules/puppet { Outfit }
import ../rules/route { stop }
import ../rules/timetable { Timetable }
import ./staging { Exercise, entry, put, reflected, stand }

const stroking_beard = Bend(Point(84, -96), Point(18, -160)).on_left()
const thinking = Pose { left_arm: stroking_beard, right_arm: fan_up }
const dozing = Pose { lean: 0.12, right_arm: Bend(Point(108, -84), Point(146, -22)) }
const fanning = put(:fan, 136, -140, tilt: -2.0)

const movements = Timetable {
  entries: [
    entry(0, "Is sat on by a hen.", Pose { ..thinking, gaze: -1.0 }, moves: [
      stand(:chair, 0),
      fanning,
      stand(:basket, 270),
      reflected(put(:hen, 128, 34)),
    ]),
    entry(
      3,
      "Persuades it to leave.",
      Pose { gaze: 1.0, left_arm: hand_waving.on_left(), right_arm: fan_up },
      moves: [reflected(stand(:hen, -410))],
    ),
    entry(7, "Rests a hand on the patch.", Pose {
      left_arm: hand_on_thigh.on_left(),
      right_arm: fan_up,
    }),
    entry(11, "Draws the eggs close, and dozes off.", dozing, moves: [
      stand(:basket, 176),
      put(:fan, 145, -8, tilt: 5.0),
      reflected(stand(:hen, -320)),
    ]),
    entry(16, "Wakes, and denies having slept.", thinking, moves: [
      fanning,
      stand(:basket, 270),
      reflected(stand(:hen, -410)),
    ]),
  ],
  leaves_at: 20,
}

pub const exercise = Exercise {
  title: "The Patch and the Hen",
  customer_name: "Alhaji Touré",
  brief: "Alhaji Touré must get his eggs to the Grand Marché while they are still eggs. Sew on a patch and a turn-up. The tailor leaves out any stitch that would touch a hand, or a hen.",
  hint: "Wait for the hen, and finish the patch at the knee. Go down the shin and cross under the seat, since a stitch through the chair alone joins nothing. Then let him wake.",
  praise: "The customer is patched. The hen has no comment.",
  trousers: :herringbone,
  shirt: :teal_dots,
  fitting: Fitting {
    outfit: Outfit { face: :bearded_face, hat: :kufi, has_patch: true, has_turn_up: true },
    seams: [:patch, :turn_up],
    timetable: movements,
  },
  solution: [
    stop(-149, 8, pause: 4),
    stop(-93, -6),
    stop(-86, 23),
    stop(-142, 37),
    stop(-140, 95),
    stop(100, 156, pause: 4),
    stop(163, 166),
  ],
  special_order: [:fan, :basket],
  special_solution: [
    stop(-149, 8, pause: 4),
    stop(-93, -6),
    stop(-86, 23),
    stop(-142, 37),
    stop(-140, 95),
    stop(140, 90),
    stop(163, 166),
    stop(120, 159),
  ],
}
