import ../art/geometry { Point }
import ../route_helpers { each_customer }

fn goat_at(x: F64) -> Move { Move { prop: :goat, to: Frame(Point(x, 0)) } }

const visit = Timetable {
  entries: [
    Entry { second: 0, words: "Sits.", pose: Pose {}, moves: [goat_at(600)] },
    Entry { second: 2, words: "Leans.", pose: Pose { lean: 0.5 }, moves: [goat_at(200)] },
    Entry { second: 5, words: "Sits up.", pose: Pose {} },
  ],
  leaves_at: 8,
}

const moments = [0.0, 2.0, 2.5, 3.0, 5.0, 6.0]

test "a movement starts at its published second, and takes one second" {
  expect moments.map(seconds => visit.pose_at(seconds).lean) == [0.0, 0.0, 0.25, 0.5, 0.5, 0.0]
}

test "a prop stays where it was last put, and its wearer with it" {
  places = moments.map(seconds => visit.props_at(seconds, false).map(layer => layer.frame.origin.x))
  expect places.map(both => both[0]) == [600.0, 600.0, 400.0, 200.0, 200.0, 200.0]
  expect places.all(both => both.size == 2 and both[0] == both[1])
  expect visit.props_at(0.0, true).is_empty()
}

// A prop that the first line leaves out would never appear, whatever the later lines say of it.
test "he can keep each timetable: its lines are in order, and move only props that are there" {
  timetable = each_customer().fitting.timetable
  first = timetable.entries[0]
  expect first.second == 0
  for index, entry in timetable.entries {
    expect entry.second < (timetable.entries.get(index + 1)?.second else timetable.leaves_at)
    expect entry.moves.all(move => first.moves.any(it => it.prop == move.prop))
  }
}
