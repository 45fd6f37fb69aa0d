import test_tabs { css, open_tab }
import ../book/contents { Chapter }
import ../page_helpers { is_inside }
import ../route_helpers { Trial, each_customer, scribbled_trials }
import ../rules/fitting { things_under }
import ../rules/notation { read_route }
import ../rules/outcome { outcome_of }
import ../rules/departure { leaving_time }
import ../rules/pose { floor }
import ../rules/puppet { Layer, extent_of }
import ../rules/route { steps_of, stop }
import ../rules/things { Thing }
import ../rules/timetable { goes_with }
import ./callouts { last_callouts }
import ./workshop { last_figure }

// Routes that leave `thing` in an awkward place. The first three once put it outside the figure,
// and the last put its letter on top of the chair's.
table Awkward        | chapter: Chapter | thing: Thing | route: Str {
  under_the_floor    | :traveller       | :chair       | "-36.-7.0_-6.95.0_-81.-88.0"
  on_a_crossed_ankle | :clerk           | :chair       | "-55.194.8_-40.179.2_-54.-190.0"
  far_right          | :goalkeeper      | :flag        | "-96.-270.1_215.-72.0_-122.-267.0_260.8.0_447.-68.0"
  far_left           | :traveller       | :suitcase    | "151.-215.7_-134.184.0_196.-186.0"
  high_up            | :trombonist      | :chair       | "-189.35.8_100.-268.0_150.162.1"
  behind_the_chair   | :traveller       | :suitcase    | "134.59.1_-173.182.0"
}

fn expect_in_last_figure(trial: Trial) {
  Trial { fitting, result, .. } = trial
  scene = departure_at(leaving_time, fitting, result)
  for layer in scene {
    is_caught = result.acquired().any(thing => goes_with(layer.thing, thing))
    if not is_caught and not layer.thing.is_worn() and layer.thing != :customer { continue }

    // An extent goes by the middle of a thick stroke, and the thickest reaches this much further.
    ink = 10.0
    extent = extent_of([layer])
    expect last_figure.left <= extent.left - ink and extent.right + ink <= last_figure.right
    expect last_figure.top <= extent.top - ink and extent.bottom + ink <= last_figure.bottom
    expect not is_caught or extent.bottom <= floor + 0.001
  }

  expect_letters_to_fit(named_by_caption(result), scene)
}

// On a phone, a letter is on a disc that's 52 across.
fn expect_letters_to_fit(named: [Thing], scene: [Layer]) {
  letters = last_callouts(named, scene).map(callout => callout.at)
  expect letters.size == named.size
  for index, at in letters {
    expect last_figure.left <= at.x - 26.0 and at.x + 26.0 <= last_figure.right
    expect last_figure.top <= at.y - 26.0 and at.y + 26.0 <= last_figure.bottom
    expect letters[..index].all(other => (other - at).length() >= 52.0)
    expect things_under_disc(at, scene).filter(thing => thing.is_worn() or thing == :customer) == []
    expect things_under(at, scene).filter(thing => thing != named[index]) == []
  }
}

// This looks a unit further than a letter's disc reaches, to allow for an outline.
fn things_under_disc(middle: Point, scene: [Layer]) -> List<Thing> {
  List
    .filled_by(49, n => Point(F64(n % 7 - 3), F64(n / 7 - 3)) * 9.0)
    .flat_map(way => things_under(middle + way.direction() * min(way.length(), 27.0), scene))
}

test "whatever the route, he and all that he leaves with are in the last figure" (seed: u32) {
  for chapter in Chapter.all {
    for trial in scribbled_trials(chapter, seed, 2) { expect_in_last_figure(trial) }
  }
}

test "each special order is in the last figure" {
  customer = each_customer()
  expect_in_last_figure(Trial(customer.fitting, customer.special_solution))
}

test "the awkward routes leave everything in the last figure" {
  awkward = each(Awkward.all)
  stops = read_route(awkward.route) else panic("it's mistyped")
  expect_in_last_figure(Trial(awkward.chapter.exercise.fitting, stops))
}

test "any two things that he leaves behind can be lettered, at points that show in the frame" {
  book = each_customer()
  result = outcome_of(book.fitting, book.solution[..each(0, book.solution.size)])
  scene = departure_at(leaving_time, book.fitting, result)
  loose = scene.map(layer => layer.thing).filter(thing => thing.kind == :loose)
  for first in loose {
    tip = last_callouts([first], scene)[0].tip
    expect things_under(tip, scene).first() == first
    expect last_figure.left < tip.x < last_figure.right
    for second in loose { expect_letters_to_fit([first, second], scene) }
  }
}

test "the letter for a bicycle that's left with Afi isn't on her foot" {
  fitting = Chapter.clerk.exercise.fitting
  scene = departure_at(leaving_time, fitting, outcome_of(fitting, [stop(465, 141, pause: 2)]))
  expect not things_under_disc(last_callouts([:bicycle], scene)[0].at, scene).has(:friend)
}

test "the browser draws an awkward catch and its letter inside the frame" with test_tabs {
  set_time_limit(120s)
  awkward = each(Awkward.all)
  tab = open_tab("/?exercise={awkward.chapter.name}&route={awkward.route}")
  tab.click("Skip to the end")
  expect tab.has_text(css(".legend"), awkward.thing.title)
  for width in [1280, 390] {
    tab.resize(width, 800)
    frame = tab.bounding_box(css(".plate"))
    expect is_inside(tab.bounding_box(css(".scene [data-thing={awkward.thing.name}]")), frame)
    letters = tab.bounding_boxes(css(".callout circle"))
    expect letters.size == tab.count(css(".legend i")) and letters.all(box => is_inside(box, frame))
  }
}

test "on a phone, the last figure's letters are in type of at least 12 pixels" with test_tabs {
  tab = open_tab("/?exercise=clerk&route=69.8.0_162.32.0_142.163.0")
  tab.resize(390, 800)
  tab.click("Skip to the end")
  expect tab.texts(css(".caption")) == ["Fig. 2. The customer has acquired a bicycle."]

  // The key has the same letter in the same face, at 0.92rem.
  [letter, in_key, disc] = [".callout text", ".legend i", ".callout circle"].map(
    it => tab.bounding_box(css(it))
  ) else panic("there are three")
  expect letter.height / in_key.height * 0.92 * 16.0 >= 12.0 and disc.width >= 14.0
}

test "whatever the route, the needle is seen to go in just where nobody is under it" (
  chapter: Chapter,
  seed: u32,
) {
  for trial in scribbled_trials(chapter, seed, 2) {
    last_tick = trial.fitting.timetable.leaves_at * 5
    (steps, sewing) = (steps_of(trial.stops), trial.result.sewing)
    for tick in -5..last_tick + 5 {
      scene = sewing.scene_met_at(tick, trial.fitting)
      goes_in = tick < last_tick
        and steps.get(tick) is some(step)
        and step.is_down
        and not scene.any(layer => layer.drawing.is_alive and layer.covers(step.at.point()))
      for offset in [-0.4, 0.0, 0.4] {
        lift = needle_lift((F64(tick) + offset) / 5.0, sewing.stitches)
        if not goes_in { expect lift.is_near(1.0, 0.001) }
        if goes_in and offset == 0.0 { expect lift.is_near(0.0, 0.001) }
      }
    }
  }
}
