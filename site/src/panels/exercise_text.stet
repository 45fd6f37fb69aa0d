// The book's own words about the open exercise, and the tabs that turn to another.
import icons { Icon }
import widgets/tabs
import ../book/captions { acquisitions }
import ../book/contents { Chapter }
import ../state/chalk
import ../state/notebook
import ../state/plan
import ../state/treadle

pub fn turn_to(chapter: Chapter) {
  if chapter == plan.chapter { return }
  treadle.unpick()
  chalk.put_down()
  plan.open(chapter)
}

pub view ChapterTabs() {
  <tabs.Tabs
    id="exercises"
    aria-label="Exercises"
    items={Chapter.all}
    selected={plan.chapter}
    on.select={turn_to(value)}
  >
    view label(chapter) {
      <span class="sr-only">"Exercise "</span>
      "{chapter.number()}"
      work = notebook.work_on(chapter)
      if work.is_passed {
        <Icon name={icons.check}/><span class="sr-only">", passed"</span>
      }
      if work.is_delivered {
        <Icon name={icons.star}/><span class="sr-only">", order filled"</span>
      }
    }
  </tabs.Tabs>
}

pub view Brief() {
  <section class="brief">
    <h2><span>"Exercise {plan.chapter.number()}. "</span>{plan.exercise.title}</h2>
    <p>{plan.exercise.brief}</p>
  </section>
}

fn copy_answer() {
  treadle.unpick()
  plan.adopt_answer()
}

pub view Notes() {
  <section class="notes">
    <p class="order">
      <b>"For advanced students. "</b>
      "Close the seams, and send him home with just {acquisitions(plan.exercise.special_order)}."
    </p>
    <details key={plan.chapter}>
      <summary>"A hint"</summary>
      <p>{plan.exercise.hint}</p>
      <button class="link" on.click={copy_answer()}>
        "Copy the answer from the back of the book"
      </button>
    </details>
  </section>
}
