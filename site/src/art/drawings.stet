// Names for the drawings, so that a scene can refer to one without holding all of its marks.
import ./clothes
import ./marks { Mark }
import ./people
import ./props

pub table Drawing | marks: [Mark] {
  outer_thigh     | clothes.outer_thigh
  inner_thigh     | clothes.inner_thigh
  outer_shin      | clothes.outer_shin
  inner_shin      | clothes.inner_shin
  yoke            | clothes.yoke
  patch           | clothes.patch
  turn_up         | clothes.turn_up
  shirt           | clothes.shirt
  sleeve          | clothes.sleeve
  shoe            | clothes.shoe
  trilby          | clothes.trilby
  flat_cap        | clothes.flat_cap
  kufi            | clothes.kufi
  straw_hat       | clothes.straw_hat
  peaked_cap      | clothes.peaked_cap
  top_hat         | clothes.top_hat
  head            | people.head
  plain_face      | people.plain_face
  moustached_face | people.moustached_face
  bearded_face    | people.bearded_face
  spectacled_face | people.spectacled_face
  forearm         | people.forearm
  bare_leg        | people.bare_leg
  friend          | people.friend
  hen             | people.hen
  goat            | people.goat
  chair           | props.chair
  newspaper       | props.newspaper
  bicycle         | props.bicycle
  pagne           | props.pagne
  football        | props.football
  flag            | props.flag
  basket          | props.basket
  fan             | props.fan
  suitcase        | props.suitcase
  goat_coat       | props.goat_coat
  trombone        | props.trombone
  drum            | props.drum
  bouquet         | props.bouquet
  cake            | props.cake
}
