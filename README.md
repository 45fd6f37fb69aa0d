# Trousers While You Wait

This is a puzzle for a web browser, drawn as an old tailoring textbook. A customer in Lomé is in
such a hurry that he's already wearing his pinned trousers, and he fidgets to a published timetable.
You plan the needle's route, and the tailor sews through whatever is on it at that moment. The aim
is to close the seams without joining the customer to anything else. There are six exercises, and
then a queue of 365 walk-ins.

## Running and playing

The page is written in Stet, whose pages are experimental, and it has been tried only in Chromium.

    stet run --watch    # serves the page, and prints its address
    stet prove          # proves the claims
    stet test           # runs the tests, some of them in Chromium
    stet release        # writes the site to site/dist

The page opens at exercise 1, where Mr Agbeko has one seam pinned, on the leg at the right.

1. Click three pins: the one nearest his hip, and then the top and bottom ones of his shin. Each
   click marks a stop, and the needle will sew straight from each stop to the next.
2. Press the treadle. Afi wheels her bicycle up while the shin is being sewn, and the last caption
   reads, "Fig. 2. The customer has acquired a bicycle."
3. Press Unpick, and drag the tape measure to see any second. The bicycle is gone by 8 s.
4. In "Your route", press stop 2's + six times, so that the needle waits 6 s at the knee.
5. Press the treadle again. Now "The customer has acquired trousers", and it's "Clean work".

A link writes a route as each stop's x, y and pause. To watch that one, add
`?exercise=clerk&route=69.8.0_162.32.6_142.163.0` to the page's address.

Each customer also has a hint, an answer and a special order, such as a goat and a suitcase. Your
work is kept in the browser, and a result can be shared as a link. The page lists its keys.

## What is proved, and what is only tested

What's proved holds in every case, and what's tested has been tried on examples or random routes.

The proofs cover the sewing and its result: where the needle goes, that it hurts nobody, what it
joins, whether the work is clean, and what leaves with the customer. They show that every customer
can be served. They also cover the working out of an added stop, a mirror image, the next walk-in,
and which route is one's own. They have three gaps:

- They take the scene as given. Where the timetable puts things is only tested. So is which points a
  drawing covers, which is compared with a model of a browser's painting, to within a unit.
- They're about what the program works out, and not what the page does with it. The figures,
  captions, controls, sound, saving and links are only tested.
- They don't rule out a hang, or a run-time check that fails. It's checked at run time that a stop
  is within the machine's reach, that a customer's face is marked as alive and his hat isn't, that
  each seam is on a piece that he's wearing, and that each figure has room for each letter.

Tests with random routes use the exercises and a sample of walk-ins. The layout is measured in
Chromium, in windows that include 1366 by 650, 390 by 800, 844 by 390 and 667 by 375.

## The rules

A rule is proved only where it says so, and the others are only tested. Those marked "settled" were
once in question, and the owner has decided them. Left and right are the reader's.

### The sewing

- It's proved that the needle goes straight from stop to stop, to within a unit, in even stitches,
  waits out each pause before that stop's stitch, and keeps to the times that are worked out for the
  route's table and the tape. So is that at least one stop counts as missed if he leaves before the
  route is finished, and that none does otherwise.
- It's proved that each stitch is where the needle is at that moment, and goes through just the
  things that are there. The shop and its view can't be sewn.
- It's proved that no stitch goes through the bare part of a person or an animal, even out of sight,
  and that the tailor makes every other stitch until the customer leaves. He can sew a garment with
  someone in it. Which drawings are alive is marked by hand. It's proved that any in the color of
  skin is marked, but nothing would catch a new animal that wasn't.
- The tailor himself is out of reach, and the drawn needle goes in just where nobody is under it.
- It's proved that things are joined exactly when a stitch passed through both, and that a join has
  the time and place of such a stitch.
- The customer keeps to his timetable whatever is sewn, and the thread pays out. That's so even of a
  tight seam that's partly sewn, which falls open when the knee comes down (settled).
- It's proved that the outcome depends on the customer and the route alone. That the page shows the
  same at different frame rates is tested.

### The verdict and the report

- It's proved that work is clean just when every pin is sewn, nothing is wrongly joined, and there's
  no pleat, and that a customer with clean work carries nothing off.
- It's proved that any join counts as wrong unless it's within one trouser leg, or from a leg to the
  top. The shirt is one thing, so a sleeve that's sewn to its front is no fault (settled).
- It's proved that a pin counts as sewn just when a stitch closed it, and that the stitch holds the
  pin's piece to something else. Where the pins are, how near the stitch has to be, and that a tight
  seam needs a raised knee, are only tested.
- A pleat is a stitch through a folded leg, as when a crossed shin lies on his lap. It counts only
  if its holes would be over 120 units apart once he stands (settled), since a raised knee can part
  them by nearly that much. Finding pleats is tested by measuring stitches on the standing man.
- It's proved that a special order is filled just when no pin is open and he acquires exactly what
  it lists. The trousers needn't be wearable, and the book's own answer to the fifth order sews his
  shirt to his waistband (settled).
- It's proved that for every wrong join, some line of the report has the names of both things.
- A stitch has one line at most. If it makes a wrong join that no earlier line names, its line names
  each thing that it went through, once. The first pleat's line tells of the fold, and of nothing
  else unless it makes such a join.

### The last figure

- It's proved that joined things both go or both stay, and that he acquires nothing without a chain
  of stitches to his clothes.
- It's proved that everything counts as staying behind except him, his clothes, his acquisitions,
  and Afi or the goat if he has acquired what they wear. It's tested that just those walk off, and
  that just what stays is in pale ink, and not before he walks. Those tests don't read the pixels.
- The holes of each stitch are drawn together or with thread between them, allowing a pleat's 120
  units at a hip or a knee.
- All that he leaves with is inside the frame. A thing that would hang through the floor or out of
  the frame stops there, on its thread.
- No scenery shows through an open seam as he leaves. Of the walk-ins, the first 60 are tried.

### Letters and tags

- On the plan, no letter has its middle on a person or another thing.
- The last figure's letters are for just what the caption names, in its order, even if that stays
  behind. Each is inside the frame, and none touches another, or him, or his clothes, or has its
  middle on another thing. At 390 wide, they're in type of at least 12 pixels.
- Things may overlap, but each has to show where its letter points.
- A pause's tag is beside its stop, and wholly inside the figure, on a phone too. In the route's
  order, each takes the first of eight places around its stop that overlaps no circle and no earlier
  tag, and isn't nearer to another stop. In all 371 answers, every tag finds such a place.
- Tags have two known limits. A tag can cover a pin or a letter. And on a route so crowded that
  there's no such place, it takes the first that's inside the figure, and may cover or be covered.

### Laying out a route

- A press on or near a stop takes that stop, which can then be dragged. But if it's outside every
  stop's circle, and nearer to a free pin than to any stop, it acts as if no stop were near. A pin
  is free if no stop's circle covers its middle.
- A stop's button in the route's table adds a stop after it, and so does the key I, as one step of
  Undo. It's proved that the new stop is halfway to the next, with a half unit rounded toward the
  first, that it has no pause, and that the other stops are as they were.
- "Same on the other leg" adds the route's mirror image to its end. It's proved that the stops that
  were there are unchanged, that the new ones copy them backward and without pauses, each at the
  same height and as far to the other side of the middle of his lap, and that a last stop on the
  middle isn't repeated. It's tested that the first new stop is selected, that the change is saved
  and is one step of Undo, and that the button fits at 390 wide.
- That button is disabled while the machine runs, and when there's nothing to add. It's proved that
  there's nothing just when the route is empty, or is its own mirror image read backward, pauses
  aside, or has a stop over 250 to the right. The machine reaches only 250 to the left, where the
  tailor sits, and a line under the button names the first such stop (settled).
- Undo goes back 1,000 steps at most, even to one's own route (settled). That limit has no test.

### A friend's route

- A link plays its route, and a damaged link is ignored (settled).
- It's proved that showing a friend's route leaves one's own alone until the friend's is changed,
  and that the changed copy then replaces it. Adding the other leg counts as a change. Undo reverses
  the replacement until the page is turned or reloaded (settled).
- For as long as a friend's route is shown, even as a result (settled), a warning of that lies along
  the foot of the window. Nothing moves when it goes.
- Unpicking that route in any way brings the whole figure on screen, clear of the warning. Undo
  brings the warning back without scrolling.

### Saved work

- The page saves only one's own route. Every page test checks, after each event, that this is the
  one that's saved.
- When another tab changes the same customer's route, this one takes up that route, forgets its Undo
  steps and stops its machine.

### The screen and the sound

- A change of pause moves nothing in the route's table, so presses at one spot all go to one stop.
- The timetable highlights the latest line that has begun at the moment shown, even if the player
  chose the one before (settled).
- At 390 by 800, the page scrolls by itself to show the last figure, its caption and the verdict.
- "Next customer" brings his heading and brief on screen, and his figure too if there's room.
- If a button scrolls the figure under the pointer, the second half of a double press marks nothing
  (settled).
- On a phone that's held sideways, the whole figure fits the screen's height. A swipe on it is a
  drag, so its caption stands beside it, in a strip to scroll by.
- No note is played with the sound off. The test hears the notes that the page asks for, and not
  what the browser makes of them.

### The customers

- It's proved that all 371 answers are clean and that every special order can be filled, by having
  the build sew them. So is that each walk-in's order has at least one thing.
- The exercises' answers allow for an unsteady hand. The diploma needs just the six exercises, and
  shows only on them.
- A seventh tab has the walk-ins, numbered 1 to 365 and all open from the start. Each is played,
  saved and shared as an exercise is, under all the rules above.
- That tab opens at the walk-in who was last open, in any of the browser's tabs. "Customer number"
  opens another, by Enter or by its button, since a phone's number pad may have no Enter. It takes
  only digits, with any spaces around them, and typing there sets off none of the page's keys.
  Opening each of the 365 was timed once by hand, in Chromium, and took at most 90 ms.
- After exercise 6, "Next customer" opens that tab. There it's proved to pick the nearest number
  that isn't passed, going round, and none just when all are. Reading the marks that it's given, and
  the tally, are only tested.

### A walk-in's puzzle

The rules for the puzzle itself are tested on all 365.

- A number is always the same customer. His figures are 2N + 11 and 2N + 12, and a link calls him
  `walk_in_N`. A link to any other name is ignored, even `walk_in_07`.
- His timetable has four to nine lines, each of which names just what moves, and where to. He leaves
  by 30 s. A thing at rest is held, lies on him or stands on the floor.
- His answer is still clean if it's moved by 3 units across, up or down, or both. It needs every
  pause where it is, and without its pauses it isn't clean from either end.
- His hint names something that moves during each pause. Its other words are tested on one example.
- Numbers 1 to 10 have seams on one leg, and 11 to 40 on both. From 41 on there are at least three
  seams and two pauses. The first 40 have every kind of seam, every loose thing, Afi, the goat and
  the hen.
- No two have the same seams and movements. Each differs from the next three in name, reason and
  cloth, and his answer isn't clean for them. That goes round from 365 to 1, as the queue does.

## The code

In site/src, rules/ has the sewing, art/ the drawings, book/ the exercises, captions and report, and
queue/ the walk-ins. None of those has a var or a view. state/ has what the page remembers, and how
it turns and scrolls. figure/ draws the SVG, and panels/ has the controls around it.

A walk-in is drawn from seeded dice: first his seams and answer, and then a fidget for each pause to
wait for. Most draws break some rule, so queue/walk_ins.stet lists one for each number that doesn't.
A change to the fidgets, their poses or the dice needs a new list, which walk_ins.tests can print.
That would give players different customers, and spoil their saved routes and links.

The page uses Stet's look, tabs, shortcuts, tooltips, icons, data_table and undo. It leaves out
three parts:

- It has no zoomable, since a drag on the figure already moves a stop. A phone gets a closer crop.
- It has no sortable, since the order of the stops is the route's shape, which is edited on the
  figure.
- It has no toasts, since each message has a place of its own, and a link's warning mustn't be
  dismissed.
