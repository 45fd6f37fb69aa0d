// The book's own words about the open exercise, and the tabs that turn to another.
import icons { Icon }
import widgets/tabs
import ../book/captions { acquisitions }
import ../book/contents { Chapter }
import ../state/notebook { Work }
import ../state/plan
import ../state/turning { copy_answer, turn_to, turn_to_walk_ins }
import ./queue_desk { QueueDesk }

type Tab = exercise(Chapter) | walk_ins

pub view ChapterTabs() {
  <tabs.Tabs
    id="exercises"
    aria-label="Exercises"
    items={Chapter.all.map(it => Tab.exercise(it)) + [Tab.walk_ins]}
    selected={if plan.customer is :booked(chapter) { Tab.exercise(chapter) } else { Tab.walk_ins }}
    on.select={
      if value is :exercise(chapter) { turn_to(:booked(chapter)) } else { turn_to_walk_ins() }
    }
  >
    view label(tab) {
      if tab is :exercise(chapter) {
        <span class="sr-only">"Exercise "</span>
        "{chapter.number()}"
        <TabMarks work={notebook.work_on(:booked(chapter))}/>
      } else {
        "Walk-ins"
      }
    }
  </tabs.Tabs>
}

view TabMarks(work: Work) {
  <span class="marks">
    if work.is_passed {
      <Icon name={icons.check}/><span class="sr-only">", passed"</span>
    }
    if work.is_delivered {
      <Icon name={icons.star}/><span class="sr-only">", order filled"</span>
    }
  </span>
}

pub view Brief() {
  <section class="brief">
    if plan.customer is :walk_in(number) { <QueueDesk number={number}/> }
    <h2 id="heading"><span>"{plan.customer.heading()}. "</span>{plan.exercise.title}</h2>
    <p id="brief">{plan.exercise.brief}</p>
  </section>
}

pub view Notes() {
  <section class="notes">
    <p class="order">
      <b>"For advanced students. "</b>
      "Close the seams, and send him home with just {acquisitions(plan.exercise.special_order)}."
    </p>
    <details key={plan.customer.id()}>
      <summary>"A hint"</summary>
      <p>{plan.exercise.hint}</p>
      <button class="link" on.click={copy_answer()}>
        "Copy the answer from the back of the book"
      </button>
    </details>
  </section>
}
