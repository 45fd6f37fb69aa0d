// A walk-in's puzzle is made backward. The answer comes first, and then a reason for each pause.
// Nothing is sewn here, so a puzzle is only a proposal. Not every draw gives a fair one.
import random { Rng }
import ../rules/route { Route, Stop, stop, ticks_per_second, visits_of }
import ../rules/seams { Seam }
import ../rules/things { Thing }
import ../rules/timetable { Timetable }
import ./course { Pass, course_along, limb_of, seams_for }
import ./fidgets { Fidget, habits, raised_knee }
import ./spells { Spell, timetable_of }
import ./visitors { visitors }

const longest_visit = 30
const hindrances: List<Fidget> = habits + visitors

pub data Puzzle {
  seams: List<Seam>,
  timetable: Timetable,
  answer: Route,
  hint: Text,
  order: SpecialOrder,
}

// The things that are asked for, and a route that sends him home with them.
pub data SpecialOrder { things: List<Thing>, route: Route }

// The answer waits for the `early` spell before it makes this pass, and is done before the `late`.
data HinderedPass { pass: Pass, early: Spell?, late: Spell? = none }

// Each `draw` gives another puzzle for this place in the queue.
pub fn draw_puzzle(number: Int, draw: Int) -> Puzzle {
  var dice = random.stream(number, draw)
  seams = seams_for(number, edit dice)
  way = course_along(seams, edit dice)
  var answer = copy way.stops
  for pass in way.passes {
    if waits_for_a_knee(pass) or dice.below(3) > 0 {
      answer[pass.waits_at].pause = 2 + dice.below(5)
    }
  }

  var cast = knee_spells(way.passes, answer)
  hindered = hinder(way.passes, answer, edit cast, edit dice)
  order = order_for(hindered, answer, edit dice)
  finish = max(done_by(answer, answer.size - 1), done_by(order.route, order.route.size - 1))
  Puzzle {
    seams,
    timetable: timetable_of(cast, min(finish + 2 + dice.below(3), longest_visit)),
    hint: hindered.flat_map(it => it.advice()).join(" "),
    answer,
    order,
  }
}

fn waits_for_a_knee(pass: Pass) -> Bool { pass.seam is :tight(_) or pass.follows_raised_knee }

// The last second at which a movement can start, and be over before the needle leaves this stop.
fn cue_for(route: [Stop], index: Int) -> Int {
  visits_of(route)[index].leaves / ticks_per_second - 1
}

// The first second by which the needle has left this stop.
fn done_by(route: [Stop], index: Int) -> Int {
  visits_of(route)[index].leaves.ceil_div(ticks_per_second)
}

fn knee_spells(passes: [Pass], answer: [Stop]) -> List<Spell> {
  var knees = List<Spell>()
  for index, pass in passes {
    :tight(limb) = pass.seam else continue
    until = if passes.get(index + 1) is some(next) and next.follows_raised_knee {
      cue_for(answer, next.waits_at)
    } else {
      done_by(answer, pass.ends_at) + 1
    }

    knees.push(Spell {
      fidget: raised_knee(limb.side),
      from: cue_for(answer, pass.waits_at),
      until,
    })
  }

  knees
}

// Gives each pause something to wait for. Then it sends something after the needle, at the first
// seam and perhaps at others, so that a player can't just wait for everything to be over.
fn hinder(
  passes: [Pass],
  answer: [Stop],
  edit cast: List<Spell>,
  edit dice: Rng,
) -> List<HinderedPass> {
  headlong = answer.map(it => Stop { ..it, pause: 0 })
  var hindered = List<HinderedPass>()
  for pass in passes {
    var early: Spell? = none
    if answer[pass.waits_at].pause > 0 and not waits_for_a_knee(pass) {
      from = dice.below(max(done_by(headlong, pass.waits_at), 1))
      early = recruit(pass, from, cue_for(answer, pass.waits_at), edit cast, edit dice)
    }

    hindered.push(HinderedPass { pass, early })
  }

  for index, pass in passes {
    if index > 0 and dice.below(2) == 0 { continue }
    from = done_by(answer, pass.ends_at) + 1 + dice.below(2)
    until: Int? = if dice.below(2) == 0 { none } else { from + 4 + dice.below(5) }
    hindered[index].late = recruit(pass, from, until, edit cast, edit dice)
  }

  hindered
}

// Adds a spell that's in the way of this pass, if any fidget is free for it.
fn recruit(pass: Pass, from: Int, until: Int?, edit cast: List<Spell>, edit dice: Rng) -> Spell? {
  limb = limb_of(pass.seam)
  free = hindrances
    .filter(fidget => fidget.limbs.has(limb))
    .map(fidget => Spell { fidget, from, until })
    .filter(spell => cast.all(other => other.agrees_with(spell)))
  if free.is_empty() { return none }
  chosen = free[dice.below(free.size)]
  cast.push(chosen)
  chosen
}

fn HinderedPass.advice(self) -> List<Text> {
  wait: List<Text> = if @pass.seam is :tight(_) {
    ["Wait there until the knee is up."]
  } else if @pass.follows_raised_knee {
    ["Wait there until {raised_knee(limb_of(@pass.seam).side).cue}."]
  } else if @early is some(spell) {
    ["Wait there until {spell.fidget.cue}."]
  } else {
    []
  }

  @pass.approach + wait + [@pass.words]
}

// The back of the chair is behind his lap here.
const chair_back = stop(36, 20)

fn SpecialOrder.ask_for(edit self, thing: Thing) {
  if not @things.has(thing) { @things.push(thing) }
}

// The order's route is the answer, mistimed so as to meet some of what the answer avoids.
fn order_for(hindered: [HinderedPass], answer: [Stop], edit dice: Rng) -> SpecialOrder {
  var order = SpecialOrder { things: [], route: answer }, seconds_ahead = 0
  for current in hindered {
    pause = answer[current.pass.waits_at].pause
    if current.early?.fidget.prize() is some(thing)
        and (order.things.is_empty() or dice.below(4) > 0) {
      order.ask_for(thing)
      order.route[current.pass.waits_at].pause = 0
      seconds_ahead += pause
    } else if pause > 0 {
      order.route[current.pass.waits_at].pause += seconds_ahead
      seconds_ahead = 0
    }
  }

  last = hindered[hindered.size - 1]
  if last.late is some(spell)
      and spell.fidget.prize() is some(thing)
      and (order.things.is_empty() or dice.below(2) == 0) {
    order.ask_for(thing)
    delay = spell.from - cue_for(order.route, last.pass.waits_at)
    order.route[last.pass.waits_at].pause += delay
  }

  if order.things.is_empty() or dice.below(5) == 0 {
    order.ask_for(:chair)
    order.route.push(stop(chair_back.at.x * limb_of(last.pass.seam).side.sign, chair_back.at.y))
  }

  order
}
