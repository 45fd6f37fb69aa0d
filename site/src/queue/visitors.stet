// The fidgets that aren't his doing. Each waits at the door or under the chair, and comes to a leg.
import ../book/staging { put, reflected, stand }
import ../rules/puppet { Limb, Side }
import ../rules/timetable { Move }
import ./fidgets { Fidget, Need, Stance }

table Lair | need: Need       | way_back: Str {
  door     | :doorway         | "back toward the door"
  chair    | :under_the_chair | "back under the chair"
}

// `comes` and `is_found` are followed by the limb, and `goes` by the lair.
table Visitor | name: Str      | comes: Str                        | is_found: Str              | goes: Str {
  afi         | "Afi"          | "Afi comes to admire"             | "Afi is admiring"          | "Afi has seen enough, and goes"
  bicycle     | "the bicycle"  | "Afi wheels her bicycle up to"    | "Afi has her bicycle at"   | "Afi wheels the bicycle"
  cake        | "the cake"     | "Afi wheels a cake up to"         | "Afi has parked a cake at" | "Afi takes the cake"
  flag        | "the flag"     | "The flag keels over behind"      | "The flag leans behind"    | "The flag swings"
  drum        | "the drum"     | "The drum rolls up to"            | "A drum stands behind"     | "The drum rolls"
  goat        | "the goat"     | "The goat comes to lean on"       | "The goat leans on"        | "The goat, bored, goes"
  hen         | "the hen"      | "The hen takes up a post at"      | "The hen is posted at"     | "The hen is sent"
  suitcase    | "the suitcase" | "The suitcase slides over to"     | "A suitcase stands behind" | "The suitcase slides"
  basket      | "the basket"   | "The basket of eggs creeps up to" | "A basket stands behind"   | "The basket creeps"
  football    | "the football" | "The football rolls out to"       | "A football lies against"  | "The football rolls"
}

// The first of the `near` moves is the one that gets in the way.
fn call(visitor: Visitor, lair: Lair, limb: Limb, away: [Move], near: [Move]) -> Fidget {
  Fidget {
    limbs: [limb],
    needs: [lair.need, :prop(near[0].prop)],
    idle: Stance { words: "{visitor.goes} {lair.way_back}.", moves: away },
    busy: Stance {
      words: "{visitor.comes} {limb.title}.",
      opening: "{visitor.is_found} {limb.title}.",
      moves: near,
    },
    cue: "{visitor.name} has gone",
  }
}

const afi_at_the_door = stand(:pagne, 430)

// These are too big to get past the chair.
const on_the_right: List<Fidget> = [
  call(:afi, :door, :right_shin, [afi_at_the_door], [stand(:pagne, 180)]),
  call(
    :bicycle,
    :door,
    :right_shin,
    [stand(:bicycle, 316), afi_at_the_door],
    [stand(:bicycle, 184), stand(:pagne, 350)],
  ),
  call(
    :cake,
    :door,
    :right_shin,
    [stand(:cake, 305), afi_at_the_door],
    [stand(:cake, 186), stand(:pagne, 340)],
  ),
  call(:flag, :door, :right_thigh, [stand(:flag, 305)], [stand(:flag, 305, tilt: -0.9)]),
  call(:drum, :door, :right_shin, [stand(:drum, 370)], [stand(:drum, 176)]),
]

fn on_either(side: Side) -> List<Fidget> {
  out = F64(side.sign)
  hen_at_the_door = reflected(stand(:hen, -410))
  [
    call(:goat, :door, side.shin, [stand(:goat, 370)], [stand(:goat, 15.0 + out * 150.0)]),
    call(:hen, :door, side.thigh, [hen_at_the_door], [reflected(put(:hen, out * -112.0, 44))]),
    call(:hen, :chair, side.shin, [stand(:hen, 0)], [stand(:hen, out * 144.0)]),
    call(:suitcase, :chair, side.shin, [stand(:suitcase, 0)], [stand(:suitcase, out * 172.0)]),
    call(:basket, :chair, side.shin, [stand(:basket, 0)], [stand(:basket, out * 172.0)]),
    call(:football, :chair, side.shin, [stand(:football, 0)], [stand(:football, out * 140.0)]),
  ]
}

pub const visitors: List<Fidget> = on_the_right + Side.all.flat_map(on_either)
