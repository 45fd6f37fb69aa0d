import codec
import sha256 { Sha256 }
import ../rules/notation { write_route }
import ../rules/outcome { outcome_of }
import ../rules/route { Route, Stop, stop, ticks_per_second, visits_of }
import ../rules/things { Thing }
import ../rules/timetable { Prop }
import ./truth_helpers { expect_true_timetable }

fn everyone() -> List<Exercise> { List.filled_by(queue_length, index => walk_in(index + 1)) }

fn is_clean(customer: Exercise, stops: [Stop]) -> Bool {
  outcome_of(customer.fitting, stops).is_clean()
}

fn with_pause(stops: [Stop], index: Int, pause: Int) -> Route {
  stops[..index] + [Stop { ..stops[index], pause }] + stops[index + 1..]
}

// The first rule that this customer would break at this place in the queue. Cheap ones come first.
fn flaw_in(customer: Exercise, number: Int) -> Text? {
  (fitting, answer) = (customer.fitting, customer.solution)
  if not 4 <= fitting.timetable.entries.size <= 9 { return "the number of lines" }
  if fitting.timetable.leaves_at > 30 { return "he stays too long" }
  last_tick = fitting.timetable.leaves_at * ticks_per_second
  if (visits_of(answer) + visits_of(customer.special_solution)).any(
    it => it.is_missed(last_tick - 5)
  ) {
    return "a route hasn't a second to spare"
  }

  legs = Set.of(fitting.pins().map(pin => pin.limb.side)).size
  pauses = answer.count(it => it.pause > 0)
  is_graded = match number {
    1..=10 => legs == 1
    11..=40 => legs == 2
    else => fitting.seams.size >= 3 and pauses >= 2
  }

  if not is_graded { return "it's too easy or too hard for its place" }
  if customer.hint.split_text("Wait").list().size - 1 != pauses {
    return "the hint leaves out a pause"
  }

  if not is_clean(customer, answer) { return "the answer isn't clean" }
  if customer.special_order.is_empty()
      or not outcome_of(fitting, customer.special_solution).delivers(customer.special_order) {
    return "the order isn't filled"
  }

  if flaw_in_timing(customer) is some(flaw) { return flaw }
  for right in [-3, 0, 3] {
    for down in [-3, 0, 3] {
      shaky = answer.map(it => stop(it.at.x + right, it.at.y + down, pause: it.pause))
      if shaky != answer and not is_clean(customer, shaky) {
        return "the answer needs a steady hand"
      }
    }
  }

  none
}

fn flaw_in_timing(customer: Exercise) -> Text? {
  answer = customer.solution
  headlong = answer.map(it => Stop { ..it, pause: 0 })
  if is_clean(customer, headlong) or is_clean(customer, headlong.reversed()) {
    return "it needs no pause"
  }

  paused = List.filled_by(answer.size, index => index).filter(index => answer[index].pause > 0)
  for turn, index in paused {
    dropped = with_pause(answer, index, 0)
    if is_clean(customer, dropped) { return "a pause can be dropped" }

    // Then the hint would give a false reason for it.
    next = paused.get(turn + 1) else continue
    if is_clean(customer, with_pause(dropped, next, answer[next].pause + answer[index].pause)) {
      return "a pause can be put off until the next"
    }
  }

  if paused.size > 1 and is_clean(customer, with_pause(headlong, 0, answer.sum(it => it.pause))) {
    return "one long pause would do"
  }

  none
}

// This leaves out the times, so that a second's difference doesn't make a new customer.
fn have_same_puzzle(a: Exercise, b: Exercise) -> Bool {
  a.fitting.seams == b.fitting.seams
    and a.fitting.timetable.entries.map(it => (it.pose, it.moves))
      == b.fitting.timetable.entries.map(it => (it.pose, it.moves))
}

test "each walk-in is a fair puzzle for his place in the queue" {
  number = each(1..=365)
  expect flaw_in(walk_in(number), number) == none
}

test "each line of each timetable is true, and nothing rests in the air" {
  expect_true_timetable(walk_in(each(1..=365)).fitting.timetable)
}

test "a hint starts on the answer's side, and each pause sees what the hint says to wait for" {
  customer = walk_in(each(1..=365))
  side = if customer.solution[0].at.x < 0 { " left " } else { " right " }
  expect customer.hint.cut('.').0.contains(side)

  nouns = Prop.all.map(prop => " {prop.name}") + ["Afi", " knee", " legs", " hand"]
  waits = customer.hint.split('.').list().filter(sentence => sentence.contains("Wait"))
  for turn, visit in visits_of(customer.solution).filter(it => it.leaves > it.arrives) {
    noun = nouns.first_where(it => waits[turn].contains(it)) else panic("it waits for nothing")
    expect customer.fitting.timetable.entries.any(
      line => visit.arrives <= line.second * 5 <= visit.leaves - 5 and line.words.contains(noun)
    )
  }
}

fn reason_of(customer: Exercise) -> Text {
  rest = customer.brief.strip_prefix(customer.customer_name) else panic("the brief has no name")
  rest.cut('.').0
}

test "each differs from the next three, and his answer won't do for them" {
  number = each(1..=365)
  first = walk_in(number)
  for ahead in 0..3 {
    next = walk_in((number + ahead) % 365 + 1)
    expect first.customer_name != next.customer_name and first.trousers != next.trousers
    expect reason_of(first) != reason_of(next) and not is_clean(next, first.solution)
  }
}

test "no two have the same seams and movements" {
  queue = everyone()
  for index, customer in queue {
    expect not queue[..index].any(it => have_same_puzzle(it, customer))
  }
}

test "the first 40 have every kind of seam, and everything and everyone in the book" {
  fittings = everyone()[..40].map(it => it.fitting)
  seams = fittings.flat_map(it => it.seams)
  expect seams.any(it => it is :plain(_)) and seams.any(it => it is :tight(_))
  expect seams.has(:patch) and seams.has(:turn_up)
  seen = fittings.flat_map(it => it.scene_at(0.0, []).map(layer => layer.thing))
  expect Thing.all.filter(thing => not seen.has(thing)) == []
}

// Links and saved routes rely on this. Even one more fidget would reshuffle the whole queue.
test "each number is still the customer that it was when the queue opened" {
  var hash = Sha256()
  for customer in everyone() {
    fitting = customer.fitting
    hash.add("{customer.brief} {customer.hint} {customer.praise} {write_route(customer.solution)}")
    hash.add("{customer.trousers.name} {customer.shirt.name} {fitting.timetable.leaves_at}")
    for thing in customer.special_order { hash.add(thing.name) }
    for line in fitting.timetable.entries {
      hash.add("{line.second} {line.words}")
      for layer in fitting.scene_at(F64(line.second + 1), []) {
        hash.add("{layer.drawing.name} {layer.frame.svg()}")
      }
    }
  }

  expect codec.hex(hash.digest()[..8]) == "ef2f7adf39d3366a"
}

// Prints the table for walk_ins.stet:
//   stet eval site/src/queue/walk_ins.stet -v --for 30m 'Console.print(first_fair_draws())'
fn first_fair_draws() -> Text {
  var queue = List<Exercise>(), draws = List<Text>()
  for number in 1..=queue_length {
    var draw = 0
    while not can_join(queue, candidate(number, draw)) { draw += 1 }
    queue.push(candidate(number, draw))
    draws.push("{draw}")
  }

  draws.join(", ")
}

// For variety, this also gives him other seams and another order than the three before him.
fn can_join(queue: [Exercise], customer: Exercise) -> Bool {
  (before, after) =
    (queue[max(queue.size - 3, 0)..], queue[..max(queue.size + 4 - queue_length, 0)])
  before.all(
    it => it.fitting.seams != customer.fitting.seams and it.special_order != customer.special_order
  )
    and flaw_in(customer, queue.size + 1) is none
    and not queue.any(other => have_same_puzzle(other, customer))
    and not before.any(it => is_clean(customer, it.solution))
    and not after.any(it => is_clean(it, customer.solution))
}
