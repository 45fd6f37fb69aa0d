// The last exercise has all four seams, and something of each exercise before it.
import ../rules/fitting { Fitting }
import ../rules/pose { Pose, flowers_down, flowers_up, knee_raised }
import ../rules/puppet { Outfit }
import ../rules/route { stop }
import ../rules/timetable { Timetable }
import ./staging { Exercise, entry, put, reflected, stand }

const hoping = Pose { left_arm: flowers_up.on_left() }
const held_up = reflected(put(:bouquet, 124, -148, tilt: -3.0))

const movements = Timetable {
  entries: [
    entry(0, "Rests the bouquet on his knee.", Pose { left_arm: flowers_down.on_left() }, moves: [
      stand(:chair, 0),
      reflected(put(:bouquet, 44, -44, tilt: 0.8)),
      stand(:goat, 0),
      stand(:cake, 290),
      stand(:pagne, 420),
    ]),
    entry(2, "Lifts it away from the goat.", hoping, moves: [held_up]),
    entry(4, "Is followed by the goat.", Pose { ..hoping, gaze: -1.0 }, moves: [
      stand(:goat, -150),
    ]),
    entry(8, "Stares it back under the chair.", hoping, moves: [stand(:goat, 0)]),
    entry(12, "Is shown the cake.", Pose { ..hoping, gaze: 1.0 }, moves: [
      stand(:cake, 186), stand(:pagne, 340),
    ]),
    entry(
      17,
      "Leans over to be congratulated by Afi.",
      Pose { ..hoping, lean: 0.14, gaze: 1.0 },
      moves: [
        stand(:cake, 360),
        stand(:pagne, 200),
        reflected(put(:bouquet, 102, -164, tilt: -5.0)),
      ],
    ),
    entry(20, "Thanks her. She steps back.", hoping, moves: [
      stand(:pagne, 420),
      stand(:cake, 320),
      held_up,
    ]),
    entry(23, "Raises a knee, to admire his shoe.", Pose {
      ..hoping,
      gaze: 1.0,
      right_leg: knee_raised,
    }),
  ],
  leaves_at: 28,
}

pub const exercise = Exercise {
  title: "The Final Examination",
  customer_name: "Dr de Souza",
  brief: "Dr de Souza is to be married at noon, and it is ten past. Close all four seams of his kente. The thigh on the right is tight.",
  hint: "Go down the left leg, across by the floor, and up the right. Wait for the bouquet, then the goat, then the cake, and no longer than you must.",
  praise: "The customer is joined to nothing, and may now be married.",
  trousers: :kente,
  shirt: :teal_dots,
  fitting: Fitting {
    outfit: Outfit { face: :spectacled_face, hat: :top_hat },
    seams: [:plain(:left_thigh), :plain(:left_shin), :tight(:right_thigh), :plain(:right_shin)],
    timetable: movements,
  },
  solution: [
    stop(-69, 8, pause: 3),
    stop(-162, 32, pause: 4),
    stop(-142, 163),
    stop(60, 175, pause: 1),
    stop(142, 163),
    stop(162, 32),
    stop(142, -51, pause: 1),
    stop(70, -16),
  ],
  special_order: [:bouquet, :goat_coat, :chair, :cake, :pagne],
  special_solution: [
    stop(-69, 8),
    stop(-162, 32, pause: 3),
    stop(-142, 163),
    stop(0, 115, pause: 3),
    stop(142, 163),
    stop(162, 32),
    stop(142, -51, pause: 3),
    stop(70, -16),
  ],
}
