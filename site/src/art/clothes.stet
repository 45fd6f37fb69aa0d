// What the customers wear. A piece of a limb is drawn from its upper joint along the x axis, with
// the inside of the limb toward positive y.
import ./marks { Mark, area, circle, line, rod, wash }

pub const thigh_length = 130.0
pub const shin_length = 165.0
pub const arm_length = 80.0

// The outer and inner pieces of a leg each reach this far past the seam, which is the x axis.
pub const seam_allowance = 12.0

pub const outer_thigh: List<Mark> = [
  wash(:cloth, "M -4,-38 L 130,-33 Q 161,-31 163,0 L 161,12 -4,12 Z"),
  line("M 2,-38 L 130,-33 Q 161,-31 163,0 L 161,12 M 6,12 L 150,12"),
]

pub const inner_thigh: List<Mark> = [
  wash(:shaded_cloth, "M 6,-12 L 142,-12 138,32 6,37 Z"),
  line("M 142,-12 L 6,-12 6,37 138,32"),
]

pub const outer_shin: List<Mark> = [
  wash(:cloth, "M 0,-33 L 162,-29 162,12 -12,12 -31,0 Q -30,-30 0,-33 Z"),
  line("M -16,-29 Q -9,-33 0,-33 L 162,-29 162,12 8,12"),
]

pub const inner_shin: List<Mark> = [
  wash(:shaded_cloth, "M -14,-12 L 162,-12 162,29 0,32 Z"),
  line("M 162,-12 L 162,29 8,32 M 0,-12 L 162,-12"),
]

pub const yoke: List<Mark> = [
  area(
    :cloth,
    "M -56,-58 L 56,-58 Q 72,-34 74,2 Q 72,40 36,42 L -36,42 Q -72,40 -74,2 Q -72,-34 -56,-58 Z",
  ),
  line("M 0,-44 L 0,42 M 10,-44 L 10,2 Q 10,12 0,14"),
]

pub const patch: List<Mark> = [area(:trimming, "M 44,-31 L 122,-29 122,21 44,19 Z")]

pub const turn_up: List<Mark> = [area(:trimming, "M 128,-33 L 163,-33 163,33 128,33 Z")]

pub const shirt: List<Mark> = [
  area(
    :shirting,
    "M -64,-42 Q 0,-32 64,-42 Q 72,-90 66,-146 Q 52,-164 18,-170 L 0,-150 -18,-170 Q -52,-164 -66,-146 Q -72,-90 -64,-42 Z",
  ),
  area(:paper, "M -17,-173 L 0,-150 -17,-138 -29,-166 Z"),
  area(:paper, "M 17,-173 L 0,-150 17,-138 29,-166 Z"),
  line("M 0,-150 L 0,-37 M 24,-124 L 50,-124 50,-100 37,-94 24,-100 Z"),
  area(:paper, circle(6, -124, 2.5)),
  area(:paper, circle(6, -94, 2.5)),
  area(:paper, circle(6, -64, 2.5)),
]

pub const sleeve: List<Mark> = [
  area(
    :shirting,
    "M 0,-18 L 80,-16 Q 96,-15 96,0 Q 96,15 80,16 L 0,18 Q -17,17 -17,0 Q -17,-17 0,-18 Z",
  ),
]

// A shoe hangs from the ankle, with its toe toward positive x.
pub const shoe: List<Mark> = [
  area(:paper, "M -13,-6 L 13,-6 13,14 -13,14 Z"),
  area(:dark, "M -16,8 Q 0,14 14,5 Q 26,14 46,16 Q 60,19 58,28 L 8,28 0,25 0,28 -17,28 Z"),
  line("M 36,19 Q 48,19 52,23 M 15,11 L 20,14", ink: :pale_teal),
]

// Hats are drawn from the base of the neck, as the head is.
pub const trilby: List<Mark> = [
  area(:pale_orange, "M -31,-76 L -26,-110 Q -12,-118 0,-109 Q 12,-118 26,-110 L 31,-76 Z"),
  area(:deep_teal, "M -31,-76 L -29,-90 29,-90 31,-76 Z"),
  area(:pale_orange, "M -54,-80 Q 0,-80 54,-80 Q 46,-68 0,-70 Q -46,-68 -54,-80 Z"),
]

pub const flat_cap: List<Mark> = [
  area(:orange, "M -34,-70 Q -52,-96 0,-102 Q 52,-96 34,-70 Z"),
  area(:rust, "M -35,-72 Q 0,-86 35,-72 Q 0,-60 -35,-72 Z"),
  line("M 0,-102 Q -16,-94 -20,-78 M 0,-102 Q 16,-94 20,-78"),
]

pub const kufi: List<Mark> = [
  area(:paper, "M -31,-69 L -29,-100 Q 0,-108 29,-100 L 31,-69 Q 0,-76 -31,-69 Z"),
  line("M -27,-80 L -18,-94 -9,-82 0,-96 9,-82 18,-94 27,-80", ink: :rust),
]

pub const straw_hat: List<Mark> = [
  area(:pale_orange, "M -64,-68 L 0,-122 64,-68 Q 0,-76 -64,-68 Z"),
  area(:rust, "M -21,-104 L 0,-122 21,-104 10,-98 0,-104 -10,-98 Z"),
  area(:rust, circle(0, -126, 6)),
  line("M -48,-81 Q 0,-88 48,-81", ink: :rust),
]

pub const peaked_cap: List<Mark> = [
  area(:paper, "M -30,-82 L -44,-100 Q 0,-122 44,-100 L 30,-82 Z"),
  area(:orange, "M -31,-72 L -31,-86 31,-86 31,-72 Z"),
  area(:dark, "M -33,-73 L 33,-73 Q 0,-56 -33,-73 Z"),
  area(:pale_orange, circle(0, -96, 6)),
]

pub const top_hat: List<Mark> = [
  area(:deep_teal, "M -28,-76 L -32,-138 Q 0,-144 32,-138 L 28,-76 Z"),
  area(:orange, "M -28,-76 L -29,-91 29,-91 28,-76 Z"),
  rod(:deep_teal, 5, "M -46,-80 Q 0,-66 46,-80"),
]
