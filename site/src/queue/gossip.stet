// Who the walk-ins are, and why they're in a hurry. Each list is gone through in turn. Their
// lengths have no common factor, so that no name comes twice and neighbors have nothing in common.
import ../art/fabrics { Fabric }
import ../book/wording { listed }
import ../rules/seams { Seam }

const titles: List<Text> = [
  "Mr", "Dr", "Pastor", "Captain", "Chief", "Professor", "Inspector", "Uncle", "Judge", "Corporal",
]

const surnames: List<Text> = [
  "Mensah", "Adjavon", "Kpodar", "Bawara", "d’Almeida", "Folly", "Gbadoé", "Sossou", "Atakpah",
  "Djobo", "Ekué", "Johnson", "Klutsé", "Lamboni", "Nyaku", "Ouro", "Quashie", "Sedjro", "Tettey",
  "Vovor", "Wilson", "Yovo", "Zinsou", "Akakpo", "Bodjona", "Creppy", "Dogbé", "Fiawoo", "Gaba",
  "Hounkpati", "Kombaté", "Locoh", "Messan", "Napo", "Pitang", "Sanvee", "Tamakloé",
]

// `praise` follows "The customer" in the caption for clean work.
pub table Errand | reason: Str                                         | praise: Str {
  ferry          | "has a boat to catch at Lake Togo, and can see it"  | "makes the boat, and takes up one seat"
  lecture        | "is to give a lecture on patience, and it has begun" | "is fit to stand beside a lectern"
  taxi           | "has left a taxi waiting, with his mother in it"    | "is returned to his mother as found"
  stew           | "has left a pot of beans on the fire"               | "is done, as are the beans"
  bank           | "must reach the bank before his cheque does"        | "has no outstanding attachments"
  portrait       | "is to be photographed at full length in ten minutes" | "need not be cropped"
  ice            | "has bought a block of ice, and left it outside"    | "has trousers, and some water"
  border         | "wants to be in Ghana before the border shuts"      | "has nothing to declare"
  radio          | "reads the one o’clock news, and it is one o’clock" | "is better dressed than radio requires"
  in_laws        | "is about to meet his fiancée’s eleven aunts"       | "will bear inspection from eleven sides"
  court          | "is wanted in court, though only as a witness"      | "has seams that will stand up in court"
  choir          | "is the only bass in a choir that has started"      | "is in time for the last verse"
  tide           | "has parked on the beach, and the tide has turned"  | "is watertight, unlike his car"
  twins          | "has just been told that it is twins"               | "has a second matching pair"
  ribbon         | "has a road to open, and the scissors in his pocket" | "is declared closed"
  referee        | "is to referee a match, and has the only whistle"   | "leaves without a foul"
  airport        | "has heard his name called twice at the airport"    | "has no excess baggage"
  fufu           | "has been told that the fufu is ready"              | "has room for a second helping"
  interview      | "has applied for a post that calls for foresight"   | "appears to have planned ahead"
  rain           | "has washing on the line, and has seen a cloud"     | "has one pair that is dry"
  draughts       | "has left a game of draughts with a man he does not trust" | "has all his pieces"
  landlord       | "would like to be gone before his landlord passes"  | "is free of all encumbrances"
  cocoa          | "has a lorry of cocoa parked across the boulevard"  | "may now be moved along"
  exam           | "has two hundred candidates waiting, and the questions in his hat" | "passes with distinction"
  dentist        | "is due at the dentist’s, and wishes to get there before his courage goes" | "has no cavities"
  surprise       | "is late for his own surprise party"                | "contains no surprises"
  election       | "is standing for election, and his own vote may decide it" | "stands as an independent"
  fish           | "has been promised the best of the catch, as have others" | "has caught nothing"
  clock          | "winds the cathedral clock, which is about to stop" | "runs like clockwork"
  parcel         | "has a parcel at the post office, and it is said to be ripening" | "is securely wrapped"
  dance          | "has entered a dance contest, and his partner has started without him" | "may bend at will"
  anniversary    | "has just remembered what day it is, and so has his wife" | "is presentable, which may help"
  key            | "has the only key to an office of forty people"     | "is secure against draughts"
  auction        | "has left his brother at an auction, with a twitch" | "has acquired less than his brother"
  concrete       | "has ordered concrete, and it has come"             | "is set"
  speech         | "is to say a few words at noon, and has forty pages" | "is not expected to come apart before page forty"
  harbour        | "is the harbour pilot, and a tanker is making its own arrangements" | "casts off, with nothing in tow"
  barber         | "was called away halfway through a haircut"         | "is finished at one end"
  mountain       | "has bet that he can be up Mount Agou by dusk"      | "travels light"
  lottery        | "holds a winning ticket that expires at three"      | "has been lucky twice"
  rest           | "has been ordered to rest, and wants to get it over with" | "may now lie down in them"
}

// The cloths that are dark enough for trousers.
pub table Cloth | fabric: Fabric | title: Str {
  lozenge       | :lozenge       | "lozenge print"
  wave_print    | :wave_print    | "wave print"
  herringbone   | :herringbone   | "herringbone"
  kente         | :kente         | "kente"
  pinstripe     | :pinstripe     | "pinstripes"
  well_print    | :well_print    | "well print"
}

pub fn in_turn<T: Copy>(choices: [T], number: Int) -> T { choices[(number - 1) % choices.size] }

pub fn name_of(number: Int) -> Text { "{in_turn(titles, number)} {in_turn(surnames, number)}" }

fn title_of(seam: Seam) -> Text {
  match seam {
    :plain(limb) | :tight(limb) => limb.title
    :patch => "the patch"
    :turn_up => "the turn-up"
  }
}

pub fn brief_for(number: Int, seams: [Seam]) -> Text {
  warning = match seams.filter(seam => seam is :tight(_)) {
    [] => ""
    [:tight(limb)] => " The {limb.side.name} thigh is tight."
    else => " Both thighs are tight."
  }

  "{name_of(number)} {in_turn(Errand.all, number).reason}. Close {listed(seams.map(title_of))} of his {in_turn(Cloth.all, number).title}.{warning}"
}
