// The book's exercises, in order.
import ../rules/outcome { outcome_of }
import ./clerk
import ./goalkeeper
import ./egg_merchant
import ./traveller
import ./trombonist
import ./bridegroom
import ./staging { Exercise }

pub table Chapter | exercise: Exercise {
  clerk           | clerk.exercise
  goalkeeper      | goalkeeper.exercise
  egg_merchant    | egg_merchant.exercise
  traveller       | traveller.exercise
  trombonist      | trombonist.exercise
  bridegroom      | bridegroom.exercise
}

pub fn Chapter.number(self) -> Int { Int(self) + 1 }

pub fn Chapter.next(self) -> Chapter? { Chapter.all.get(Int(self) + 1) }

// The build sews each of the book's own routes, by the same code that sews the player's.
const solved = Chapter.all.filter(
  chapter => outcome_of(chapter.exercise.fitting, chapter.exercise.solution).is_clean()
)

const delivered = Chapter.all.filter(chapter => {
  exercise = chapter.exercise
  outcome_of(exercise.fitting, exercise.special_solution).delivers(exercise.special_order)
})

// Every exercise has a clean solution, and its special order can be filled too.
claim every chapter: Chapter { solved.has(chapter) }
claim every chapter: Chapter { delivered.has(chapter) }
