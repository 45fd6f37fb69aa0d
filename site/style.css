@import "stet/look";
@import "./figure.css";
@import "./controls.css";

@palette { color: #35706e; gray: warm }

:root {
  --page: #f1e6cc;
  --paper: #f8f0dc;
  --ink: #27403e;
  --teal: #5d9c94;
  --deep-teal: #2c6462;
  --pale-teal: #b9d2c3;
  --orange: #de8d55;
  --rust: #a5481d;
  --pale-orange: #f0cfa2;
  --rule: #27403e40;
  --font-sans: "Iowan Old Style", "Palatino Linotype", Palatino, Georgia, "Liberation Serif", serif;
  --font-heading: var(--font-sans);
  --font-size: 1rem;
  --radius: 2px;
  --warning-room: 2rem; /* What .link-warning may cover. It wraps on a narrower screen. */
}

html, body, .book { background: var(--page); color: var(--ink) }

/* The page of the book. It's no wider than lets the figure and its controls fit the window. */

.book {
  max-width: clamp(64rem, (100vh - 17rem) * 5 / 3 + 29rem, 96rem);
  margin: 0 auto;
  padding: 0.9rem 1.5rem var(--warning-room);
  font-size: 1.03rem;
  line-height: 1.35;
}

.masthead {
  display: flex;
  flex-wrap: wrap;
  gap: 0.5rem;
  align-items: end;
  justify-content: space-between;
  margin-bottom: 1rem;
  padding-bottom: 0.5rem;
  border-bottom: 4px double var(--ink);
}

.masthead hgroup { display: block }
h1 { font-size: 2rem; line-height: 1.1; letter-spacing: 0; color: var(--deep-teal) }
h2 { margin-bottom: 0.3rem; font-size: 1.3rem; letter-spacing: 0 }
h2 span { color: var(--rust) }

h3, .masthead p {
  color: var(--rust);
  font-size: 0.76rem;
  font-weight: bold;
  letter-spacing: 0.14em;
  text-transform: uppercase;
}

.spread {
  display: grid;
  grid-template: "bench brief" auto "bench margin" 1fr / minmax(0, 1fr) 24rem;
  gap: 0.9rem 2rem;
  align-items: start;
}

.brief { grid-area: brief }
#heading, #brief { scroll-margin: 0.25rem }
.bench { grid-area: bench; position: sticky; top: 0.5rem; display: grid; gap: 0.6rem }
.margin { grid-area: margin; display: grid; gap: 1rem }
.bench > *, .margin > * { min-width: 0 }

/* The figure, under a screen of pale dots that fades it like an old print. */

figure { margin: 0; scroll-margin: 0.5rem }
.plate { position: relative; overflow: clip; border: 2px solid var(--ink); background: var(--paper) }

.plate::after {
  content: "";
  position: absolute;
  inset: 0;
  background: radial-gradient(#f8f0dc2e 0.7px, transparent 1.2px) 0 0 / 3px 3px;
  box-shadow: inset 0 0 4rem #de8d5526;
  pointer-events: none;
}

figcaption { margin-top: 0.4rem; color: inherit; text-align: center }
.book .caption { margin: 0; font-size: 1.3rem; font-style: italic; line-height: 1.25 }
.book .legend { min-height: 1.35em; margin: 0; font-size: 0.92rem }
.caption b { font-style: normal }

/* The warning about a friend's route lies over the foot of the window. So it's always on screen,
   and nothing moves when it goes. */

.book .link-warning {
  position: fixed;
  inset: auto 0 0;
  z-index: 10;
  max-width: none;
  margin: 0;
  padding: 0.25rem 0.75rem;
  border-top: 1.5px solid var(--ink);
  background: var(--pale-orange);
  font-size: 0.9rem;
  font-style: italic;
  line-height: 1.25;
  text-align: center;
}

html:has(.link-warning) { scroll-padding-bottom: var(--warning-room) }

/* Tables are ruled as they would be in print. */

.margin .data-table { margin: 0.25rem 0 0; padding: 0; border: solid var(--ink); border-width: 1.5px 0; border-radius: 0; background: none; box-shadow: none }
.margin table { font-size: 0.98rem }
.margin :is(th, td) { height: auto; padding: 0.16rem 0.5rem; border-color: var(--rule); color: inherit; white-space: normal }
.margin thead th { background: none; font-size: 0.85rem; font-style: italic; font-weight: normal }
.margin tr { --row-background: transparent }
.margin tr:has([aria-current]) { --row-background: var(--pale-orange) }
.margin tr > :first-child { width: 3.3rem; white-space: nowrap }
.timetable button { width: 100%; text-align: start; white-space: normal }

/* On a narrow screen there's one column, with the route directly under the figure. */

@media (max-width: 56rem) {
  :root { --warning-room: 3rem }
  .book { padding-inline: 0.75rem }
  h1 { font-size: 1.7rem }
  .spread { grid-template: "brief" "bench" "margin" / minmax(0, 1fr) }
  .bench { position: static }
  .margin fieldset { order: -1 }
  .book .caption { font-size: 1.1rem }
}

@media (max-width: 30rem) {
  :root { --warning-room: 4.2rem }
}

/* A swipe on the figure is a drag. So on a phone that's held sideways the figure fits the height,
   and its caption stands beside it, in a strip to scroll by. */

@media (max-width: 56rem) and (max-height: 36rem) and (orientation: landscape) {
  figure {
    display: grid;
    grid-template-columns: min((100svh - 1rem - var(--warning-room)) * var(--figure-shape), 100% - 9rem) minmax(0, 1fr);
    gap: 0.75rem;
    align-items: start;
  }

  .book .caption { margin-bottom: 0.4rem; font-size: 1rem }
}
