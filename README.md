# Trousers While You Wait

A puzzle in six exercises and 365 walk-ins, drawn as an old tailoring textbook. A customer in Lomé
is already wearing his pinned trousers, and fidgets to a published timetable. You plan the needle's
route, and the tailor sews through whatever is on it at that moment.

1. Click the figure to mark the route's stops. It has to pass over every pin. Drag a stop to move it.
   To put one in, use a stop's button in the route's table, or the key I.
   "Same on the other leg" adds the route's mirror image.
2. Drag the tape measure to see any second, and add pauses to let things go by.
3. Press the treadle. The customer then stands up, with all that he's now joined to.

Each exercise also has a hint, an answer and a special order, such as a goat and a suitcase. Your
work is kept in the browser, and a result can be shared as a link. The page lists its keys.

    stet run --watch    # serves the page
    stet test           # runs the tests, some of them in Chromium
    stet release        # writes the site to site/dist

It's written in Stet, whose pages are experimental. It has been tried only in Chromium.

## On the screen

- A change of pause moves nothing in the route's table, so presses at one spot all go to one stop.
- A press on or near a stop takes that stop. But if it's outside every stop's circle, and nearer to
  a free pin than to any stop, it acts as if no stop were near. A pin is free if no stop's circle
  covers its middle.
- For as long as a friend's route is shown, its warning lies along the foot of the window, and
  nothing moves when it goes. Unpicking that route in any way brings the whole figure on screen,
  clear of the warning. Undo brings the warning back without scrolling.
- "Next customer" brings his heading and brief on screen, and his figure too if there's room.
- If a button scrolls the figure under the pointer, the second half of a double press marks nothing.
- A pause's tag is beside its stop, and wholly inside the figure, on a phone too. In the route's
  order, each takes the first of eight places around its stop that overlaps no circle and no earlier
  tag, and isn't nearer to another stop. On a route so crowded that there's no such place, it takes
  the first that's inside the figure, and may then cover something or be covered.
- On a phone that's held sideways, the whole figure fits the screen's height. A swipe on it is a
  drag, so its caption stands beside it, in a strip to scroll by.

## Same on the other leg

This button, in "Your route", adds the route's mirror image to its end, last stop first. Each new
stop is at the height of the one that it copies, as far to the other side of the middle of his lap,
and has no pause. A last stop that's on the middle isn't repeated.

- The stops that were there keep their places, order and pauses, and the first new one is selected.
- It's one step of Undo, and is saved. On a route from a link, it counts as changing that route.
- It's disabled when the route is empty, or is its own mirror image read backward, pauses aside,
  while the machine runs, and when a stop's mirror image would be out of the machine's reach.

## The walk-ins

A seventh tab has a queue of customers, numbered 1 to 365 and all open from the start. Each is
played, saved and shared as an exercise is, and every rule below holds for him too.

- A number is always the same customer. His figures are 2N + 11 and 2N + 12, and a link calls him
  `walk_in_N`. A link to any other name is ignored, even `walk_in_07`.
- His timetable has four to nine true lines, and he leaves by 30 s. A thing at rest is held, lies on
  him or stands on the floor. Left and right are the reader's.
- His answer is clean work, even if it's moved by 3 units across, up or down, or both. Without its
  pauses it isn't, from either end. His special order has at least one thing, and can be filled.
- Numbers 1 to 10 have seams on one leg, and 11 to 40 on both. From 41 on there are at least three
  seams, and at least two pauses, none of which can be dropped.
- No two have the same seams and movements. Each differs from the next three in name, reason and
  cloth, and his answer isn't clean for them. That goes round from 365 to 1, as the queue does.
- The first 40 have every kind of seam, every loose thing, Afi, the goat and the hen.
- The tab opens at the walk-in who was last open, in any of the browser's tabs. "Customer number"
  opens another, by Enter or by its button, since a phone's number pad may have no Enter. It takes
  only digits, with any spaces around them, and typing there sets off none of the page's keys.
- "Next customer" opens the next number that isn't passed, going round, until all are. After
  exercise 6 it opens this tab. The diploma needs just the six exercises, and shows only on them.

## What the owner has settled

- A special order needs only closed seams and just the listed things. The trousers needn't be
  wearable, and the book's own answer to the fifth sews his shirt to his waistband.
- The shirt is one thing, so a sleeve that's sewn to its front is no fault.
- He keeps to his timetable whatever is sewn, and the thread pays out. That's so even of a tight seam
  that's partly sewn, which falls open when the knee comes down.
- A changed copy of a friend's route replaces one's own, after the page's warning. Undo reverses that
  until the page is turned or reloaded.
- Undo goes back 1,000 steps at most, even to one's own route.
- A stop that's over 250 to the right disables "Same on the other leg", since the machine reaches
  only 250 to the left, where the tailor sits. A line under the button names the first such stop.
- A fold within 120 units is no pleat.
- A damaged link is ignored.
- The timetable highlights the latest line that has begun at the moment shown, even if the player
  chose the one before.

## The rules, and how they're checked

What's proved holds in every case. What's tested has been tried on examples or random routes. All of
the proofs share these gaps:

- They take the scene as given. Where the timetable puts things is only tested. So is which points a
  drawing covers, which is compared with a model of a browser's painting, to within a unit.
- They're about what the program works out, and not what the page does with it. The figures,
  captions, controls, saving and links are only tested.
- They don't rule out a hang, or a run-time check that fails. Those checks are listed at the end.

**The needle follows the route.** It's proved that it goes straight from stop to stop, to within a
unit, in even stitches, and waits out each pause before that stop's stitch. It keeps to the times
that are worked out for the route's table and the tape. It's also proved that at least one stop
counts as missed if he leaves before the route is finished, and that none does otherwise.

**The tailor sews through whatever lies on the route.** It's proved that each stitch is where the
needle is at that moment, and goes through just the things that are there. So is that he makes every
stitch until the customer leaves, except those that he holds back so as not to hurt anyone. The shop
and its view can't be sewn.

**The needle never hurts anyone.** It's proved that no stitch goes through the bare part of a person
or an animal, even out of sight, and that the tailor holds a stitch back for no other reason. He can
sew a garment with someone in it. Which drawings are alive is marked by hand. It's proved that any
in the color of skin is marked, but nothing would catch a new animal that wasn't. It's tested that
the tailor himself is out of reach, and that the drawn needle goes in just where nobody is under it.

**Things are joined exactly when a stitch passed through both.** That's proved of every outcome, and
so is that a join has the time and place of such a stitch.

**Work is clean just when every pin is sewn, nothing is wrongly joined, and there's no pleat.** Any
join is wrong unless it's within one trouser leg, or from a leg to the top. That rule is proved, and
so is that a customer with clean work carries nothing off. It's proved too that a pin counts as sewn
just when a stitch closed it, and that the stitch holds the pin's piece to something else. Where the
pins are, how near the stitch has to be, and that a tight seam needs a raised knee, are only tested.

A pleat is a stitch through a folded leg, as when a crossed shin lies on his lap. It counts only if
its holes would be over 120 units apart once he stands, since a raised knee can part them by nearly
that much. Finding pleats is only tested, by measuring random stitches on the standing man.

**The report names each wrong join.** It's proved that every wrong join is matched to a line of the
report. That the line really names both things is only tested, and so is the rest. A stitch has one
line at most. If it makes a wrong join that no earlier line names, its line names each thing that it
went through, once. The first pleat's line tells of the fold, and of nothing else unless it makes
such a join. At 390 by 800, the page scrolls by itself to show the last figure, its caption and the
verdict.

**Things stay joined as he leaves.** It's proved that joined things both go or both stay, and that
he acquires nothing without a chain of stitches to his clothes. Until he leaves he keeps to his
timetable, and the thread pays out to let him. It's tested that the holes of each stitch are drawn
together or with thread between them, allowing those 120 units at a hip or a knee.

**The last figure shows all that he leaves with.** A thing that would hang through the floor or out
of the frame stops there, on its thread. This rule is only tested. Random routes check that just
what's sewn to him walks off, along with whoever is wearing it, that it and its letter are inside
the frame, and that no letter touches another, or him, or his clothes, or has its middle on another
thing. Things may overlap, but each has to show where its letter points. A few awkward routes are
also measured in Chromium. It's tested too that the letters are for just what the caption names, in
its order, even if that stays behind, and that no scenery shows through an open seam as he leaves.

**Letters can be read.** On the plan, no letter has its middle on a person or another thing. At 390
wide, the last figure's letters are in type of at least 12 pixels. Both are only tested.

**What stays behind fades as he walks off.** It's proved that everything counts as staying behind
except him, his clothes, his acquisitions, and Afi or the goat if he has acquired what they wear.
Tests check that just what stays is in pale ink, and not before he walks. They read the markup, and
not the pixels.

**The same route always has the same result.** It's proved that the outcome depends on the exercise
and the route alone. That the page shows the same at different frame rates is tested.

**Every exercise has a clean solution.** That's proved, by having the build sew the book's own
answers, and likewise for the special orders. It's proved that an order is filled just when no pin is
open and he acquires exactly what it lists. That the answers allow for an unsteady hand is tested.

**So does every walk-in.** It's proved in the same way that all 365 answers are clean, and that each
order has at least one thing and can be filled. The other rules for his puzzle are tested on all
365. So is that his answer needs every pause where it is, that his hint names something that moves
during each pause, and that each line of his timetable names just what moves, and where to. The rest
of a hint's words are tested on one example. A test fails if any number's customer changes.
Tests with random routes use a sample of walk-ins, and the one of open seams uses the first 60.

**"Next customer" passes nobody over.** It's proved that it picks the nearest unserved number, going
round, and none just when all are served. Reading the marks that it's given, and the tally, are only
tested. Opening a walk-in was timed once by hand, on all 365 in Chromium, and took at most 90 ms.

**Any route can take another stop.** It's proved that a stop that's added after another is halfway to
the next, with a half unit rounded toward the first, that it has no pause, and that the other stops
are as they were. That the button and the key add it, as one step of Undo, is tested.

**The other leg mirrors the first.** It's proved that the stops that were there are unchanged, and
that the new ones are their exact mirror image, backward and without pauses, with a last stop on the
middle left out. It's proved too that there's nothing to add just when the route is empty, mirrors
itself, or has a stop whose image is out of reach. The button is tested, as is its fit at 390 wide.

**A player's route isn't lost by looking at a link.** It's proved that showing a friend's route
leaves one's own alone until the friend's is changed. The changed copy then replaces it, and Undo
can go back 1,000 steps at most. That the page saves only one's own route is tested.

**Presses go where they're aimed, and words are in sight.** The rules under "On the screen" are only
tested. What a press takes hold of is compared with the rule in whole numbers, on random stops and
pins. Random routes check that tags are beside their stops and inside the figure, and in all 371
answers no tag overlaps a circle or another tag. The rest is measured in Chromium, in windows that
include 1366 by 650, 390 by 800, 844 by 390 and 667 by 375.

**A tab that's left open doesn't erase another's work.** When another tab changes the same
customer's route, this one takes up that route, forgets its Undo steps and stops its machine. That's
only tested. Every page test checks, after each event, that one's own route is the one that's saved.

**No note is played with the sound off.** That's only tested. The test hears the notes that the page
asks for, and not what the browser makes of them.

It's checked at run time that a stop is within the machine's reach, that a customer's face is marked
as alive and his hat isn't, that each seam is on a piece that he's wearing, and that each figure has
room for each letter.

## The code

In site/src, rules/ has the sewing, art/ the drawings, book/ the exercises and captions, and queue/
the walk-ins. None of those has a var or a view. state/ has what the page remembers, figure/ draws
the SVG, and panels/ has the controls around it.

A walk-in is drawn from seeded dice: first his seams and answer, and then a fidget for each pause to
wait for. Most draws break some rule, so queue/walk_ins.stet lists one for each number that doesn't.
A change to the fidgets or the dice needs a new list, which walk_ins.tests can print. That would give
players different customers, and spoil their saved routes and links.

It uses Stet's look, tabs, shortcuts, tooltips, icons, data_table and undo. It leaves out these
parts:

- zoomable, since a drag on the figure already moves a stop. A phone gets a closer crop.
- sortable, since the order of the stops is the shape of the route, which is edited on the figure.
- toasts, since each message has a place of its own, and a link's warning mustn't be dismissed.
