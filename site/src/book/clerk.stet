// The first exercise teaches the pause. Sewn straight off, it yields a bicycle or a newspaper.
import ../rules/fitting { Fitting }
import ../rules/pose { Pose, hand_waving, leg_crossed, paper_down, paper_up }
import ../rules/puppet { Outfit }
import ../rules/route { stop }
import ../rules/timetable { Timetable }
import ./staging { Exercise, entry, put, stand }

const reading = Pose { left_arm: paper_up.on_left(), right_arm: paper_up }
const looking_up = Pose { gaze: 1.0, left_arm: paper_down.on_left(), right_arm: paper_down }
const greeting = Pose { ..looking_up, lean: 0.22, right_arm: hand_waving }

const movements = Timetable {
  entries: [
    entry(0, "Reads the newspaper.", reading, moves: [
      stand(:chair, 0), put(:newspaper, 0, -126), stand(:bicycle, 316), stand(:pagne, 430),
    ]),
    entry(2, "Lowers it. Afi wheels up her bicycle.", looking_up, moves: [
      put(:newspaper, 0, -36), stand(:bicycle, 184), stand(:pagne, 350),
    ]),
    entry(4, "Leans over to greet her.", greeting),
    entry(7, "Reads on. Afi backs away.", reading, moves: [
      put(:newspaper, 0, -126), stand(:bicycle, 316), stand(:pagne, 430),
    ]),
    entry(13, "Crosses his legs.", Pose { ..reading, right_leg: leg_crossed }),
  ],
  leaves_at: 15,
}

pub const exercise = Exercise {
  title: "The Plain Seam",
  customer_name: "Mr Agbeko",
  brief: "Mr Agbeko, of the Customs House, is late for a meeting about punctuality. Close the pinned seam of his pinstripes, from hip to ankle.",
  hint: "Sew the thigh at once. Then pause at the knee until the bicycle has gone.",
  praise: "The customer has acquired trousers.",
  trousers: :pinstripe,
  shirt: :orange_check,
  fitting: Fitting {
    outfit: Outfit { face: :moustached_face, hat: :trilby },
    seams: [:plain(:right_thigh), :plain(:right_shin)],
    timetable: movements,
  },
  solution: [stop(69, 8), stop(162, 32, pause: 6), stop(142, 163)],
  special_order: [:newspaper, :bicycle],
  special_solution: [stop(69, 8, pause: 2), stop(162, 32), stop(142, 163)],
}
