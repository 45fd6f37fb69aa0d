import ../art/geometry { Frame, Point }
import ../book/contents { Chapter }
import ../route_helpers { plain_fitting, route_from, trials }
import ./pose { Pose, floor, hand_on_thigh, knee_raised }
import ./route { Pause, stop }
import ./seams { Seam }
import ./timetable { Entry, Move, Timetable }

// A man on a chair, who holds `pose` from the fourth second to the eighth, and leaves at the
// twelfth.
fn fitting_with(seam: Seam, pose: Pose) -> Fitting {
  entries: List<Entry> = [
    Entry {
      second: 0,
      words: "",
      pose: Pose {},
      moves: [Move { prop: :chair, to: Frame(Point(0, floor)) }],
    },
    Entry { second: 3, words: "", pose },
    Entry { second: 8, words: "", pose: Pose {} },
  ]
  plain_fitting([seam], Timetable { entries, leaves_at: 12 })
}

const resting_hand = fitting_with(:plain(:right_thigh), Pose { right_arm: hand_on_thigh })
const tight_thigh = fitting_with(:tight(:right_thigh), Pose { right_leg: knee_raised })

test "a route along the pins closes them one by one" {
  sewing = sew(resting_hand, [stop(69, 8), stop(139, 26)])
  expect [0, 3, 8].map(tick => sewing.closed_by(tick).size) == [1, 2, 4]
  expect sewing.stitches.size == 9 and sewing.held.is_empty()
}

test "a route beside the pins closes none" {
  expect sew(resting_hand, [stop(69, -10), stop(139, 8)]).closures.is_empty()
}

// The first pin is at about (69, 8), and these two spots are 12 and 14 further up its seam.
test "a stitch on the seam closes a pin only from nearby" {
  expect [stop(57, 5), stop(55, 5)].map(it => sew(resting_hand, [it]).closures.size) == [1, 0]
}

test "the tailor holds his stitches over a hand, and carries on beyond it" {
  sewing = sew(resting_hand, [stop(69, 8, pause: 4), stop(139, 26)])
  expect sewing.held.map(held => held.at.x) == [112, 121]
  expect sewing.stitches.size == 7
}

test "a tight seam can't be closed with the knee down, and its pins lie on the chair" {
  sewing = sew(tight_thigh, [stop(59, 47), stop(129, 65)])
  expect sewing.closures.is_empty()
  expect sewing.stitches[0].through == [:right_inner, :chair]
}

test "a tight seam that's closed with the knee raised stays shut when it's lowered" {
  sewing = sew(tight_thigh, [stop(70, -16, pause: 4), stop(142, -51)])
  expect sewing.closures.size == 4
  expect things_under(Point(104, 17), sewing.scene_met_at(55, tight_thigh))
    == [:right_outer, :right_inner]
}

test "nothing is sewn once the customer has left" {
  expect sew(resting_hand, [stop(69, 8, pause: 11), stop(139, 26)]).stitches.size == 5
}

test "the bare part of a seated thigh stops short of the knee, which can be sewn" {
  expect [stop(152, 50), stop(156, 51)].map(it => sew(tight_thigh, [it]).held.size) == [1, 0]
}

test "whatever the route, each stitch goes through what the figure shows there, and nobody" (
  chapter: Chapter,
  numbers: List<(i8, i8, u8)>,
  seed: u32,
) {
  for trial in trials(chapter, seed, _ => [route_from(numbers, 2, middle: 60)]) {
    sewing = trial.result.sewing
    for stitch in sewing.stitches {
      shown = trial.fitting.scene_at(F64(stitch.tick) / 5.0, sewing.closed_by(stitch.tick - 1))
      under = shown.filter(layer => layer.covers(stitch.at.point())).map(layer => layer.thing)
      expect stitch.through == under.reversed()
      expect not under.any(thing => thing is :customer | :friend | :hen | :goat)
    }
  }
}

// What a single stitch at (x, y) goes through at this second, or none if the tailor holds it.
fn one_stitch(chapter: Chapter, second: Pause, x: Int, y: Int) -> List<Thing>? {
  sewing = sew(chapter.exercise.fitting, [stop(x, y, pause: second)])
  expect sewing.stitches.size + sewing.held.size == 1
  sewing.stitches.first()?.through
}

test "the tailor spares Afi's face, arm and foot, and sews her skirt" {
  expect one_stitch(:clerk, 0, 430, -185) is none
  expect one_stitch(:clerk, 0, 364, -55) is none
  expect one_stitch(:clerk, 0, 414, 200) is none
  expect one_stitch(:bridegroom, 18, 200, -185) is none
  expect one_stitch(:clerk, 0, 430, -20) == [:pagne]
}

test "the tailor spares the hen and the goat, and sews the goat's coat" {
  expect one_stitch(:egg_merchant, 0, -128, 0) is none
  expect one_stitch(:egg_merchant, 4, -128, 0) == [:patch, :left_outer]
  expect one_stitch(:traveller, 0, 270, 85) is none
  expect one_stitch(:traveller, 0, 380, 130) == [:goat_coat]
}

test "the tailor spares a goat's leg that's out of sight behind the customer's" {
  expect one_stitch(:traveller, 5, 126, 175) is none
  expect one_stitch(:traveller, 15, 126, 175) == [:right_inner]
}
