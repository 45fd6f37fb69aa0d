// Which seams a walk-in has, and a way along them. The pauses are put in afterward.
import random { Rng }
import ../rules/puppet { Limb, Side }
import ../rules/route { Route, Stop, stop }
import ../rules/seams { Seam }

pub fn limb_of(seam: Seam) -> Limb { seam.pins()[0].limb }

// Each limb has one of its seams, or none. A thigh comes before its shin.
fn every_set_of_seams() -> List<List<Seam>> {
  choices: List<List<Seam>> = [
    [:plain(:left_thigh), :tight(:left_thigh), :patch],
    [:plain(:left_shin)],
    [:plain(:right_thigh), :tight(:right_thigh)],
    [:plain(:right_shin), :turn_up],
  ]
  var sets: List<List<Seam>> = [[]]
  for seams in choices {
    sets += sets.flat_map(set => seams.map(seam => set + [seam]))
  }

  sets
}

// The work gets harder along the queue.
pub fn seams_for(number: Int, edit dice: Rng) -> List<Seam> {
  sets = every_set_of_seams().filter(seams => {
    legs = legs_of(seams).size
    if number <= 10 {
      legs == 1
    } else if number <= 40 {
      legs == 2 and seams.size <= 3
    } else {
      seams.size >= 3
    }
  })

  sets[dice.below(sets.size)]
}

// The seams of each leg that has any.
fn legs_of(seams: [Seam]) -> List<List<Seam>> {
  Side.all
    .map(side => seams.filter(it => limb_of(it).side == side))
    .filter(leg => not leg.is_empty())
}

// The sewing of one seam. Any wait for it is at the stop `waits_at`, and it's done at `ends_at`. A
// hint gives the `approach`, which leads to the wait, and then the `words`.
pub data Pass {
  seam: Seam,
  waits_at: Int,
  ends_at: Int,
  follows_raised_knee: Bool,
  approach: List<Text>,
  words: Text,
}

pub data Course { stops: Route = [], passes: List<Pass> = [] }

// The way is down one leg and up the other, since the chair's back lies between his hips. A lone
// leg, or a lone shin, can be sewn in either direction.
pub fn course_along(seams: [Seam], edit dice: Rng) -> Course {
  var legs = legs_of(seams), course = Course {}
  dice.shuffle(edit legs)
  for index, leg in legs {
    can_go_either_way = legs.size == 1 or leg is [:plain(:left_shin | :right_shin)]
    goes_down = if can_go_either_way { dice.below(2) == 0 } else { index == 0 }
    for seam in (if goes_down { leg } else { leg.reversed() }) { course.add(seam, goes_down) }
  }

  course
}

// The stops that close a seam, going down a leg on the right.
fn track_of(seam: Seam) -> Route {
  match seam {
    :plain(limb) if limb.is_thigh => [stop(69, 8), stop(139, 26)]
    :plain(_) => [stop(162, 32), stop(142, 163)]
    :tight(_) => [stop(70, -16), stop(142, -51)]
    :patch => [stop(149, 8), stop(93, -6), stop(86, 23), stop(142, 37)]
    :turn_up => [stop(163, 166), stop(120, 159)]
  }
}

// Where a seam is begun, and how it's sewn.
table directions(seam: Seam, goes_down: Bool) -> (Str, Str) {
  :patch                                    | _     => ("knee", "Sew round the patch.")
  :turn_up                                  | true  => ("ankle", "Sew the turn-up inward.")
  :turn_up                                  | false => ("ankle", "Sew the turn-up outward.")
  :plain(:left_shin) or :plain(:right_shin) | true  => ("knee", "Sew down the shin.")
  :plain(:left_shin) or :plain(:right_shin) | false => ("ankle", "Sew up the shin.")
  _                                         | true  => ("hip", "Sew the thigh outward.")
  _                                         | false => ("knee", "Sew the thigh inward.")
}

fn Course.add(edit self, seam: Seam, goes_down: Bool) {
  side = limb_of(seam).side
  var track = track_of(seam).map(it => stop(it.at.x * side.sign, it.at.y))
  if not goes_down { track.reverse() }
  (start, words) = directions(seam, goes_down)

  var approach = List<Text>()
  if @passes.last() is some(last) and limb_of(last.seam).side != side {
    approach.push(@cross_to(limb_of(seam), track[0]))
  }

  // The needle waits a stop short of whatever is in the way, but right on a seam that has to move.
  follows_raised_knee = @passes.last()?.seam == Seam.tight(side.thigh)
  var waits_at = max(@stops.size - 1, 0)
  if seam is :tight(_) or follows_raised_knee {
    waits_at = @stops.size
    approach.push("Go to where the pin by the {side.name} {start} is about to be.")
  } else if @stops.is_empty() {
    approach.push("Begin at the {side.name} {start}.")
  }

  @stops += track
  @passes.push(Pass {
    seam,
    waits_at,
    ends_at: @stops.size - 1,
    follows_raised_knee,
    approach,
    words,
  })
}

// At this height the needle is under the seat, and over whatever is kept there.
const under_the_seat = 90

// This far from the middle, it's between a leg of the chair and a shin.
const beside_the_shin = 103
const on_the_shin = 145

// Takes the needle to the other leg, and returns the hint's words for that.
fn Course.cross_to(edit self, limb: Limb, next: Stop) -> Text {
  (sign, from) = (limb.side.sign, @stops[@stops.size - 1].at.y)
  if min(from, next.at.y) > under_the_seat {
    @stops.push(stop(sign * beside_the_shin, next.at.y))
    return "Cross by the floor, to just short of the other leg."
  }

  @stops.push(
    stop(
      -sign * (if from > under_the_seat { beside_the_shin } else { on_the_shin }),
      under_the_seat,
    )
  )
  @stops.push(
    stop(sign * (if limb.is_thigh { on_the_shin } else { beside_the_shin }), under_the_seat)
  )
  "Cross under the seat, to {if limb.is_thigh { "" } else { "just short of " }}the other leg."
}
