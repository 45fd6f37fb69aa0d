# Trousers While You Wait

A puzzle in six exercises, drawn as an old tailoring textbook. A customer in Lomé is already wearing
his pinned trousers, and fidgets to a published timetable. You plan the needle's route, and the
tailor sews through whatever is on it at that moment.

1. Click the figure to mark the route's stops. It has to pass over every pin. Drag a stop to move it.
2. Drag the tape measure to see any second, and add pauses to let things go by.
3. Press the treadle. The customer then stands up, with all that he's now joined to.

Each exercise also has a hint, an answer and a special order, such as a goat and a suitcase. Your
work is kept in the browser, and a result can be shared as a link. The page lists its keys.

    stet run --watch    # serves the page
    stet test           # runs the tests, some of them in Chromium
    stet release        # writes the site to site/dist

It's written in Stet, whose pages are experimental. It has been tried only in Chromium.

## The rules, and how they're checked

**Things are joined exactly when a stitch passed through both.** That's proved for any stitches. So
is the verdict: work is clean just when every pin is sewn and nothing is joined that should be
apart, and a customer with clean work carries nothing off. Which pins a stitch closes is only
tested, including that a tight seam needs a raised knee.

**The tailor sews through whatever lies on the route.** It's proved that each stitch is where the
route puts the needle at that moment, that none is left out unless he records holding it, and that a
stitch goes through just the things that cover its point. The geometry of covering, and that the
needle meets the scene of the right moment, are only tested. The needle and the picture use the same
paths. Sewing ends when the customer leaves, and the shop and its view can't be sewn.

**The needle never hurts anyone.** It's proved that no stitch goes through a person or an animal,
and that the tailor holds a stitch just when one is under the needle. That means their bare parts,
since he can sew a garment with someone in it.

**Things stay joined as he leaves.** It's proved that joined things both go or both stay, and that
nothing goes without a chain of joins to his clothes. That the last figure draws them so is only
tested. Until he leaves he keeps to his timetable, and the thread pays out to let him.

**The same route always has the same result.** It's proved that the outcome depends on the exercise
and the route alone. That the page shows the same at different frame rates is tested.

**Every exercise has a clean solution.** That's proved, by having the build sew the book's own
answers, and likewise for the special orders. That the answers allow for an unsteady hand is tested.

The proofs are about calls that return. Editing, saving, links and captions are only tested, and no
test listens to the sound.

## The code

In site/src, rules/ has the sewing, art/ the drawings, and book/ the exercises and captions. None of
those has a var or a view. state/ has what the page remembers, figure/ draws the SVG, and panels/
has the controls around it.

It uses Stet's look, tabs, shortcuts, icons, data_table and undo. It leaves out these parts:

- zoomable, since a drag on the figure already moves a stop. A phone gets a closer crop.
- sortable, since the order of the stops is the shape of the route, which is edited on the figure.
- toasts and tooltips, since each message has a place of its own on the page.
