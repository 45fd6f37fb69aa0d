// The queue of walk-in customers. Each is worked out from his number alone.
import ../art/fabrics { Fabric }
import ../book/staging { Exercise }
import ../rules/fitting { Fitting }
import ../rules/puppet { Face, Garment, Outfit }
import ./gossip { Cloth, Errand, brief_for, in_turn, name_of }
import ./puzzle { draw_puzzle }

pub const queue_length = 365

pub type QueueNumber = Int where 1 <= it <= queue_length

// For each number, the first draw that gives a fair puzzle. Finding one takes too much sewing to do
// as he walks in, so `first_fair_draws` in walk_ins.tests has done it beforehand.
const fair_draws: [Int; queue_length] = [
  2, 23, 68, 66, 43, 43, 101, 48, 115, 15, 20, 18, 5, 22, 12, 0, 26, 1, 8, 0, 3, 3, 2, 2, 1, 11, 8,
  2, 1, 0, 4, 18, 0, 5, 4, 0, 10, 3, 11, 13, 5, 8, 18, 3, 12, 14, 13, 0, 33, 5, 3, 9, 2, 11, 6, 2,
  25, 1, 1, 31, 9, 16, 14, 2, 5, 3, 5, 3, 2, 9, 2, 9, 2, 1, 22, 0, 11, 1, 3, 3, 6, 14, 1, 10, 9, 0,
  14, 1, 3, 1, 2, 0, 2, 17, 7, 14, 27, 0, 0, 14, 0, 59, 16, 0, 1, 10, 6, 10, 19, 2, 21, 1, 16, 7, 0,
  0, 1, 3, 4, 10, 17, 5, 0, 1, 7, 6, 22, 1, 1, 6, 12, 3, 23, 0, 2, 4, 31, 12, 78, 12, 47, 14, 20, 6,
  2, 43, 12, 20, 3, 9, 11, 13, 13, 10, 18, 9, 2, 2, 0, 2, 18, 3, 13, 3, 5, 11, 5, 12, 4, 15, 16, 12,
  1, 6, 9, 28, 0, 6, 5, 8, 6, 20, 8, 19, 23, 9, 4, 9, 51, 9, 1, 11, 1, 19, 1, 2, 2, 2, 13, 14, 0,
  26, 13, 1, 1, 29, 7, 4, 2, 4, 12, 0, 17, 3, 2, 8, 0, 2, 3, 6, 2, 8, 6, 0, 13, 4, 25, 2, 4, 5, 19,
  24, 9, 3, 18, 11, 4, 21, 5, 1, 3, 13, 12, 6, 15, 3, 7, 22, 21, 19, 34, 4, 21, 15, 1, 6, 14, 4, 0,
  15, 8, 2, 3, 0, 21, 14, 31, 2, 0, 15, 4, 29, 21, 10, 2, 3, 24, 33, 5, 21, 2, 9, 19, 31, 1, 18, 11,
  9, 27, 3, 5, 2, 16, 2, 54, 6, 17, 0, 1, 5, 24, 38, 2, 1, 20, 6, 0, 0, 7, 5, 7, 17, 9, 16, 36, 21,
  10, 2, 1, 8, 0, 10, 9, 4, 3, 4, 4, 0, 0, 12, 2, 1, 17, 4, 20, 18, 19, 4, 21, 3, 4, 1, 8, 2, 18, 3,
  7, 1, 5, 0, 7, 5, 8, 3, 3, 7, 2, 10, 3, 6, 8, 17, 39, 7, 16,
]

const faces: List<Face> = [
  :plain_face, :moustached_face, :spectacled_face, :plain_face, :bearded_face,
]

const hats: List<Garment> = [:flat_cap, :trilby, :kufi, :peaked_cap, :straw_hat, :top_hat, :trilby]
const shirts: List<Fabric> = [:orange_sprig, :teal_hoops, :orange_check, :teal_dots]

pub fn walk_in(number: QueueNumber) -> Exercise { candidate(number, fair_draws[number - 1]) }

fn candidate(number: QueueNumber, draw: Int) -> Exercise {
  drawn = draw_puzzle(number, draw)
  outfit = Outfit {
    face: in_turn(faces, number),
    hat: in_turn(hats, number),
    has_patch: drawn.seams.has(:patch),
    has_turn_up: drawn.seams.has(:turn_up),
  }

  Exercise {
    title: name_of(number),
    customer_name: name_of(number),
    brief: brief_for(number, drawn.seams),
    hint: drawn.hint,
    praise: "The customer {in_turn(Errand.all, number).praise}.",
    trousers: in_turn(Cloth.all, number).fabric,
    shirt: in_turn(shirts, number),
    fitting: Fitting { outfit, seams: drawn.seams, timetable: drawn.timetable },
    solution: drawn.answer,
    special_order: drawn.order.things,
    special_solution: drawn.order.route,
  }
}
