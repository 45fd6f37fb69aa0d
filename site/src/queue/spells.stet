// A walk-in's timetable is made of spells of fidgeting. Its words and its movements come from the
// same stances, so that each line says what happens.
import ../book/staging { entry, stand }
import ../rules/pose { Pose }
import ../rules/timetable { Entry, Timetable }
import ./fidgets { Fidget, Stance }

// The fidget starts at the second `from`, and starts to clear at `until`, if it ever does.
pub data Spell { fidget: Fidget, from: Int, until: Int? = none }

fn Spell.is_on_at(self, second: Int) -> Bool {
  @from <= second and not (@until is some(end) and end <= second)
}

fn Spell.is_before(self, other: Spell) -> Bool { @until is some(end) and end + 1 < other.from }

// Whether one actor has both spells, as when the goat tries each shin in turn.
fn Spell.has_same_actor(self, other: Spell) -> Bool { @fidget.idle == other.fidget.idle }

// Whether both spells can be in one visit.
pub fn Spell.agrees_with(self, other: Spell) -> Bool {
  take_turns = @is_before(other) or other.is_before(self)
  if @has_same_actor(other) { return take_turns }
  not @fidget.needs.any(need => other.fidget.needs.has(need))
    and (take_turns or not @fidget.limbs.any(limb => other.fidget.limbs.has(limb)))
}

pub fn timetable_of(spells: [Spell], leaves_at: Int) -> Timetable {
  var entries = [entry_at(0, spells)].list()
  for second in 1..leaves_at {
    if spells.any(it => it.from == second or it.until == second) {
      entries.push(entry_at(second, spells))
    }
  }

  Timetable { entries, leaves_at }
}

fn stances_at(second: Int, spells: [Spell]) -> List<Stance> {
  var stances = List<Stance>()
  for spell in spells {
    stance = spells.first_where(it => it.has_same_actor(spell) and it.is_on_at(second))?.fidget.busy
      else spell.fidget.idle
    if not stances.has(stance) { stances.push(stance) }
  }

  stances
}

fn entry_at(second: Int, spells: [Spell]) -> Entry {
  stances = stances_at(second, spells)
  var pose = Pose {}
  for stance in stances { pose += stance.pose - Pose {} }

  // He keeps an eye on the latest arrival.
  if spells.filter(it => it.is_on_at(second)).max_by(it => it.from) is some(latest) {
    pose.gaze = F64(latest.fidget.limbs.sum(limb => limb.side.sign).clamp(-1, 1))
  }

  if second == 0 {
    moves = [stand(:chair, 0)] + stances.flat_map(it => it.moves)
    return entry(0, line_of(stances.map(it => it.opening)), pose, moves: moves)
  }

  before = stances_at(second - 1, spells)
  changes = stances.filter(stance => not before.has(stance))
  entry(second, line_of(changes.map(it => it.words)), pose, moves: changes.flat_map(it => it.moves))
}

// His own doings have no subject, so they come first, where they can't be taken for the goat's.
fn line_of(sentences: [Text]) -> Text {
  said = sentences.filter(it => not it.is_empty())
  if said.is_empty() { return "Sits still, which will not last." }
  said.sorted_by(it => it.cut(' ').0 is "A" | "The" | "Afi").join(" ")
}
