// The fourth exercise has a seam on each leg, and the student must choose which to sew first.
import ../art/geometry { Point }
import ../rules/fitting { Fitting }
import ../rules/pose { Bend, Pose, hand_waving, leg_crossed }
import ../rules/puppet { Outfit }
import ../rules/route { stop }
import ../rules/timetable { Timetable }
import ./staging { Exercise, entry, stand }

const checking_watch = Bend(Point(112, -96), Point(36, -132))

const movements = Timetable {
  entries: [
    entry(0, "Sits with his legs crossed.", Pose { right_leg: leg_crossed }, moves: [
      stand(:chair, 0), stand(:suitcase, -30), stand(:goat, 370),
    ]),
    entry(3, "Uncrosses them. The goat inspects one.", Pose { gaze: 1.0 }, moves: [
      stand(:goat, 150),
    ]),
    entry(7, "Leans out to look for the bus.", Pose {
      lean: 0.24,
      gaze: 1.0,
      right_arm: hand_waving,
    }),
    entry(13, "Sits up. The goat inspects the other.", Pose { gaze: -1.0 }, moves: [
      stand(:goat, -140),
    ]),
    entry(18, "Crosses his legs again.", Pose {
      right_arm: checking_watch,
      right_leg: leg_crossed,
    }),
  ],
  leaves_at: 20,
}

pub const exercise = Exercise {
  title: "Two Legs",
  customer_name: "Mr Tchalla",
  brief: "Mr Tchalla is catching the bus to Kara. Close both shins with one thread. The goat is the tailor’s, and wears the offcuts.",
  hint: "Begin with the leg that is on the ground. Cross between the seat and the suitcase, and wait at the other knee for the goat to move on.",
  praise: "The customer has two legs, and no goat.",
  trousers: :lozenge,
  shirt: :orange_sprig,
  fitting: Fitting {
    outfit: Outfit { face: :moustached_face, hat: :straw_hat },
    seams: [:plain(:left_shin), :plain(:right_shin)],
    timetable: movements,
  },
  solution: [
    stop(-162, 32),
    stop(-142, 163),
    stop(-110, 90),
    stop(128, 80),
    stop(162, 32, pause: 4),
    stop(142, 163),
  ],
  special_order: [:goat_coat, :suitcase],
  special_solution: [
    stop(162, 32, pause: 6),
    stop(142, 163),
    stop(90, 80),
    stop(-105, 80),
    stop(-98, 140),
    stop(-142, 163),
    stop(-162, 32),
  ],
}
