// All the ways in which a walk-in, or what he has brought, can get in the needle's way.
import ../art/geometry { Point }
import ../book/staging { put, reflected, stand }
import ../rules/pose {
  Bend, Pose, fan_up, flowers_down, flowers_up, hand_on_thigh, holding_ball, knee_raised,
  leg_crossed, paper_down, paper_up, playing_high,
}
import ../rules/puppet { Limb, Side }
import ../rules/things { Thing }
import ../rules/timetable { Move, Prop }

// What a fidget keeps to itself for the whole visit.
pub type Need = hand(Side) | doorway | under_the_chair | prop(Prop)

// The timetable says `words` as a stance is taken up, or `opening` if the visit begins with it. The
// pose sets just those parts of him that are involved.
pub data Stance { words: Text, opening: Text = "", pose: Pose = Pose {}, moves: List<Move> = [] }

// A fidget goes from `idle` to `busy` and back. While it's busy, it's in the way of these `limbs`.
// A hint says to wait until the `cue`.
pub data Fidget { limbs: List<Limb>, needs: List<Need>, idle: Stance, busy: Stance, cue: Text }

// What the needle catches if it doesn't wait. That's nothing if it's only a limb or the hen.
pub fn Fidget.prize(self) -> Thing? {
  thing = (try @busy.moves.first()).prop.thing
  if thing.is_alive() { none } else { thing }
}

// Fidgets are written for the right of the figure, and this gives the same stance on either side.
fn Stance.on(self, side: Side) -> Stance {
  if side == :right { return self }
  pose = Pose {
    left_arm: @pose.right_arm.on_left(),
    right_arm: @pose.left_arm.on_left(),
    left_leg: @pose.right_leg.on_left(),
    right_leg: @pose.left_leg.on_left(),
  }

  Stance { ..self, pose, moves: @moves.map(reflected) }
}

fn both_arms(arm: Bend) -> Pose { Pose { left_arm: arm.on_left(), right_arm: arm } }

// This one is no hindrance to a tight seam, which can't be closed without it.
pub fn raised_knee(side: Side) -> Fidget {
  Fidget {
    limbs: [side.thigh, side.shin],
    needs: [],
    idle: Stance { words: "Lowers the {side.name} knee." },
    busy: Stance {
      words: "Raises the {side.name} knee.",
      opening: "Has the {side.name} knee raised.",
      pose: Pose { right_leg: knee_raised },
    }.on(side),
    cue: "the {side.name} knee is down",
  }
}

const crossed_legs = Fidget {
  limbs: [:left_thigh, :right_thigh, :right_shin],
  needs: [],
  idle: Stance { words: "Uncrosses his legs." },
  busy: Stance {
    words: "Crosses his legs.",
    opening: "Sits with his legs crossed.",
    pose: Pose { right_leg: leg_crossed },
  },
  cue: "he has uncrossed his legs",
}

fn hand(side: Side) -> Fidget {
  Fidget {
    limbs: [side.thigh],
    needs: [:hand(side)],
    idle: Stance { words: "Takes his hand away, on request." },
    busy: Stance {
      words: "Lays a hand on the {side.name} thigh, to feel the quality.",
      opening: "Rests a hand on the {side.name} thigh.",
      pose: Pose { right_arm: Bend { ..hand_on_thigh, end: Point(118, 34) } },
    }.on(side),
    cue: "he has taken his hand away",
  }
}

// It's dropped in front of the chair as he rises, where it would hide anything else.
const newspaper = Fidget {
  limbs: [:left_thigh, :right_thigh],
  needs: [:hand(:left), :hand(:right), :under_the_chair],
  idle: Stance {
    words: "Takes up the newspaper.",
    opening: "Reads the newspaper.",
    pose: both_arms(paper_up),
    moves: [put(:newspaper, 0, -126)],
  },
  busy: Stance {
    words: "Lets the newspaper sink to his lap.",
    opening: "Has the newspaper on his lap.",
    pose: both_arms(paper_down),
    moves: [put(:newspaper, 0, -36)],
  },
  cue: "he has taken up the newspaper",
}

fn fan(side: Side) -> Fidget {
  Fidget {
    limbs: [side.shin],
    needs: [:hand(side), :prop(:fan)],
    idle: Stance {
      words: "Feels the heat, and lifts the fan.",
      opening: "Holds up a fan.",
      pose: Pose { right_arm: fan_up },
      moves: [put(:fan, 136, -140, tilt: -2.0)],
    }.on(side),
    busy: Stance {
      words: "Lets the fan droop over the {side.name} shin.",
      opening: "Dangles a fan over the {side.name} shin.",
      pose: Pose { right_arm: Bend(Point(116, -76), Point(148, -8)) },
      moves: [put(:fan, 147, -4, tilt: 5.0)],
    }.on(side),
    cue: "he has lifted the fan",
  }
}

fn bouquet(side: Side) -> Fidget {
  Fidget {
    limbs: [side.thigh],
    needs: [:hand(side), :prop(:bouquet)],
    idle: Stance {
      words: "Lifts the bouquet, for practice.",
      opening: "Holds up a bouquet.",
      pose: Pose { right_arm: flowers_up },
      moves: [put(:bouquet, 124, -148, tilt: -3.0)],
    }.on(side),
    busy: Stance {
      words: "Lays the bouquet on the {side.name} thigh.",
      opening: "Rests a bouquet on the {side.name} thigh.",
      pose: Pose { right_arm: flowers_down },
      moves: [put(:bouquet, 44, -44, tilt: 0.8)],
    }.on(side),
    cue: "he has lifted the bouquet",
  }
}

fn trombone(side: Side) -> Fidget {
  Fidget {
    limbs: [side.thigh],
    needs: [:hand(:left), :hand(:right)],
    idle: Stance {
      words: "Lifts the trombone, for a high note.",
      opening: "Plays the trombone, unasked.",
      pose: playing_high,
      moves: [put(:trombone, 10, -190, tilt: -0.12)],
    }.on(side),
    busy: Stance {
      words: "Dips the trombone to the {side.name} thigh.",
      opening: "Plays the trombone at the {side.name} thigh.",
      pose: Pose {
        left_arm: Bend(Point(-78, -84), Point(6, -138)),
        right_arm: Bend(Point(128, -136), Point(64, -92)),
      },
      moves: [put(:trombone, 10, -190, tilt: 1.9)],
    }.on(side),
    cue: "he has lifted the trombone",
  }
}

fn held_football(side: Side) -> Fidget {
  Fidget {
    limbs: [side.thigh],
    needs: [:hand(:left), :hand(:right), :under_the_chair],
    idle: Stance {
      words: "Gathers up the football.",
      opening: "Holds a football.",
      pose: both_arms(holding_ball),
      moves: [put(:football, 0, -50)],
    },
    busy: Stance {
      words: "Parks the football on the {side.name} thigh.",
      opening: "Has a football on the {side.name} thigh.",
      moves: [put(:football, F64(side.sign * 100), 36)],
    },
    cue: "he has gathered up the football",
  }
}

// The fidgets that are his own doing.
pub const habits: List<Fidget> = [crossed_legs, newspaper] + Side.all.flat_map(side => [
  hand(side),
  fan(side),
  bouquet(side),
  trombone(side),
  held_football(side),
])
