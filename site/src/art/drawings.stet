// Names for the drawings, so that a scene can refer to one without holding all of its marks.
import ./clothes
import ./marks { Mark }
import ./people
import ./props

// `is_alive` marks the bare parts of a person or an animal.
pub table Drawing | marks: [Mark]          | is_alive: Bool {
  outer_thigh     | clothes.outer_thigh    | false
  inner_thigh     | clothes.inner_thigh    | false
  outer_shin      | clothes.outer_shin     | false
  inner_shin      | clothes.inner_shin     | false
  yoke            | clothes.yoke           | false
  patch           | clothes.patch          | false
  turn_up         | clothes.turn_up        | false
  shirt           | clothes.shirt          | false
  sleeve          | clothes.sleeve         | false
  shoe            | clothes.shoe           | false
  trilby          | clothes.trilby         | false
  flat_cap        | clothes.flat_cap       | false
  kufi            | clothes.kufi           | false
  straw_hat       | clothes.straw_hat      | false
  peaked_cap      | clothes.peaked_cap     | false
  top_hat         | clothes.top_hat        | false
  head            | people.head            | true
  plain_face      | people.plain_face      | true
  moustached_face | people.moustached_face | true
  bearded_face    | people.bearded_face    | true
  spectacled_face | people.spectacled_face | true
  forearm         | people.forearm         | true
  bare_leg        | people.bare_leg        | true
  friend          | people.friend          | true
  hen             | people.hen             | true
  goat            | people.goat            | true
  chair           | props.chair            | false
  newspaper       | props.newspaper        | false
  bicycle         | props.bicycle          | false
  pagne           | props.pagne            | false
  football        | props.football         | false
  flag            | props.flag             | false
  basket          | props.basket           | false
  fan             | props.fan              | false
  suitcase        | props.suitcase         | false
  goat_coat       | props.goat_coat        | false
  trombone        | props.trombone         | false
  drum            | props.drum             | false
  bouquet         | props.bouquet          | false
  cake            | props.cake             | false
}

// Skin can't be drawn as a part of a garment or a prop, where the needle would take it for cloth.
const lifeless_skin = Drawing.all.filter(
  drawing => not drawing.is_alive and drawing.marks.any(mark => mark.ink == :skin)
)

claim lifeless_skin.is_empty()
