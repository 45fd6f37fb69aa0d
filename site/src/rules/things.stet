// Everything that the needle can meet. Left and right are the reader's, and not the customer's.

// The customer leaves in the pieces of both legs and whatever else is worn. What's loose stays in
// the shop, unless it's sewn on.
pub type Kind = left_leg | right_leg | worn | loose | living

pub table Thing | kind: Kind | title: Str {
  left_outer    | :left_leg  | "the left leg"
  left_inner    | :left_leg  | "the left leg"
  patch         | :left_leg  | "the patch"
  right_outer   | :right_leg | "the right leg"
  right_inner   | :right_leg | "the right leg"
  turn_up       | :right_leg | "the turn-up"
  yoke          | :worn      | "the top of the trousers"
  shirt         | :worn      | "the shirt"
  left_shoe     | :worn      | "the left shoe"
  right_shoe    | :worn      | "the right shoe"
  hat           | :worn      | "the hat"
  chair         | :loose     | "the chair"
  newspaper     | :loose     | "the newspaper"
  bicycle       | :loose     | "the bicycle"
  pagne         | :loose     | "Afi’s outfit"
  football      | :loose     | "the football"
  flag          | :loose     | "the corner flag"
  basket        | :loose     | "the basket"
  fan           | :loose     | "the fan"
  suitcase      | :loose     | "the suitcase"
  goat_coat     | :loose     | "the goat’s coat"
  trombone      | :loose     | "the trombone"
  drum          | :loose     | "the drum"
  bouquet       | :loose     | "the bouquet"
  cake          | :loose     | "the cake"
  customer      | :living    | "the customer"
  friend        | :living    | "Afi"
  hen           | :living    | "the hen"
  goat          | :living    | "the goat"
}

pub fn Thing.is_alive(self) -> Bool { @kind == :living }

pub fn Thing.is_worn(self) -> Bool {
  claim result == is_his_clothing(self)

  @kind is :left_leg | :right_leg | :worn
}

pub fn Thing.is_part_of_him(self) -> Bool { self == :customer or @is_worn() }

pub fn Thing.is_trousers(self) -> Bool { self == :yoke or @kind is :left_leg | :right_leg }

// In a proper pair of trousers, a piece is joined only to others of its own leg, or to the top.
pub fn belong_together(a: Thing, b: Thing) -> Bool {
  claim result == make_a_proper_seam(a, b)

  a.is_trousers() and b.is_trousers() and (a.kind == b.kind or a == :yoke or b == :yoke)
}

// The claims go by these lists of names, so that they don't share a slip in the table's kinds.
spec fn is_in_left_half(thing: Thing) -> Bool {
  thing is :yoke | :left_outer | :left_inner | :patch
}

spec fn is_in_right_half(thing: Thing) -> Bool {
  thing is :yoke | :right_outer | :right_inner | :turn_up
}

pub spec fn make_a_proper_seam(a: Thing, b: Thing) -> Bool {
  (is_in_left_half(a) and is_in_left_half(b)) or (is_in_right_half(a) and is_in_right_half(b))
}

pub spec fn is_his_clothing(thing: Thing) -> Bool {
  is_in_left_half(thing)
    or is_in_right_half(thing)
    or thing is :shirt | :left_shoe | :right_shoe | :hat
}
