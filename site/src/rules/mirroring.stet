// Carrying a route over to the other leg. The middle of the customer's lap is 0 across.
import ./route { Route, Spot, Stop, is_in_reach, reach_left }

fn opposite(spot: Spot) -> Spot { Spot { x: -spot.x, y: spot.y } }

// The route and then its mirror image, last stop first, or none if there's no such image to add.
pub fn with_other_leg(stops: [Stop]) -> Route? {
  claim (result is none)
    == (stops.is_empty() or is_symmetric(stops) or any it in stops { it.at.x > -reach_left })
  claim if result is some(route) {
    route.size == 2 * stops.size - (if stops[stops.size - 1].at.x == 0 { 1 } else { 0 })
      and is_symmetric(route)
      and every index in stops.size..route.size { route[index].pause == 0 }
  }

  // Nothing that the player marked is disturbed, and there's always a new stop to select.
  claim if result is some(route) { route.size > stops.size and route[..stops.size] == stops }

  last = try stops.last()
  places = stops.map(it => it.at)
  image = places.reversed().map(opposite)
  if image == places or first_without_image(stops) is not none { return none }
  added = if last.at.x == 0 { image[1..] } else { image[..] }
  stops + added.map(at => Stop { at })
}

// The machine reaches less far to the left, where the tailor sits, than it does to the right.
pub fn first_without_image(stops: [Stop]) -> Int? {
  stops.find_where(it => not is_in_reach(opposite(it.at)))
}

// Whether the route is its own mirror image when it's read backward, pauses aside.
spec fn is_symmetric(stops: [Stop]) -> Bool {
  every index in 0..stops.size {
    (near, far) = (stops[index].at, stops[stops.size - 1 - index].at)
    near.x + far.x == 0 and near.y == far.y
  }
}
