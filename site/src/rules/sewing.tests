import ../art/geometry { Frame, Point }
import ../route_helpers { plain_fitting }
import ./pose { Pose, floor, hand_on_thigh, knee_raised }
import ./route { stop }
import ./seams { Seam }
import ./timetable { Entry, Move, Timetable }

// A man on a chair, who holds `pose` from the fourth second to the eighth, and leaves at the
// twelfth.
fn fitting_with(seam: Seam, pose: Pose) -> Fitting {
  entries: List<Entry> = [
    Entry {
      second: 0,
      words: "",
      pose: Pose {},
      moves: [Move { prop: :chair, to: Frame(Point(0, floor)) }],
    },
    Entry { second: 3, words: "", pose },
    Entry { second: 8, words: "", pose: Pose {} },
  ]
  plain_fitting([seam], Timetable { entries, leaves_at: 12 })
}

const resting_hand = fitting_with(:plain(:right_thigh), Pose { right_arm: hand_on_thigh })
const tight_thigh = fitting_with(:tight(:right_thigh), Pose { right_leg: knee_raised })

test "a route along the pins closes them one by one" {
  sewing = sew(resting_hand, [stop(69, 8), stop(139, 26)])
  expect [0, 3, 8].map(tick => sewing.closed_by(tick).size) == [1, 2, 4]
  expect sewing.stitches.size == 9 and sewing.held.is_empty()
}

test "a route beside the pins closes none" {
  expect sew(resting_hand, [stop(69, -10), stop(139, 8)]).closures.is_empty()
}

// The first pin is at about (69, 8), and these two spots are 12 and 14 further up its seam.
test "a stitch on the seam closes a pin only from nearby" {
  expect [stop(57, 5), stop(55, 5)].map(it => sew(resting_hand, [it]).closures.size) == [1, 0]
}

test "the tailor holds his stitches over a hand, and carries on beyond it" {
  sewing = sew(resting_hand, [stop(69, 8, pause: 4), stop(139, 26)])
  expect sewing.held.map(held => held.at.x) == [112, 121]
  expect sewing.stitches.size == 7
}

test "a tight seam can't be closed with the knee down, and its pins lie on the chair" {
  sewing = sew(tight_thigh, [stop(59, 47), stop(129, 65)])
  expect sewing.closures.is_empty()
  expect sewing.stitches[0].through == [:right_inner, :chair]
}

test "a tight seam that's closed with the knee raised stays shut when it's lowered" {
  sewing = sew(tight_thigh, [stop(70, -16, pause: 4), stop(142, -51)])
  expect sewing.closures.size == 4
  expect things_under(Point(104, 17), sewing.scene_met_at(55, tight_thigh))
    == [:right_outer, :right_inner]
}

test "nothing is sewn once the customer has left" {
  expect sew(resting_hand, [stop(69, 8, pause: 11), stop(139, 26)]).stitches.size == 5
}

test "the bare part of a seated thigh stops short of the knee, which can be sewn" {
  expect [stop(152, 50), stop(156, 51)].map(it => sew(tight_thigh, [it]).held.size) == [1, 0]
}
