/* What's inside a figure. */

figure { --figure-shape: 5 / 3 }

.picture {
  display: block;
  width: 100%;
  max-width: none;
  fill: none;
  stroke-width: 1.6;
  stroke-linecap: round;
  stroke-linejoin: round;
  user-select: none;
}

.outlined { stroke: var(--ink) }
.shade { fill: var(--ink); opacity: 0.2 }
.distance { opacity: 0.5 }
.sign { fill: var(--paper); font-weight: bold; text-anchor: middle }
.hidden-parts { opacity: 0.33 }
.pale { filter: url(#pale-ink) }

.pin { stroke: var(--ink); fill: #fffaf0; stroke-width: 2 }
.pin.missed circle { fill: var(--rust); stroke: var(--paper); scale: 1.4 }
.needle { fill: #fffaf0; stroke: var(--ink) }
.tongs-edge { stroke: var(--ink); stroke-width: 3.6 }
.tongs { stroke: var(--pale-teal); stroke-width: 1.4 }

.planning { cursor: crosshair; touch-action: pinch-zoom; outline-offset: -4px }
.planning:focus:not(:focus-visible) { outline: none }
.route-edge { stroke: var(--paper); stroke-width: 6; opacity: 0.85 }
.route { stroke: var(--rust); stroke-width: 2.6; stroke-dasharray: 6 6 }
.stop, .midpoint { fill: var(--paper); stroke: var(--ink); cursor: grab }
.stop.selected circle { fill: var(--orange) }
.stop rect, .midpoint rect { fill: var(--pale-orange) }
.stop text { fill: var(--ink); stroke: none; font-size: 16px; font-weight: bold; text-anchor: middle }
.sight { stroke: var(--ink); stroke-width: 2 }
.aim { stroke: var(--rust); stroke-width: 2 }
.aim path { stroke-dasharray: 1 6 }
.planning:has(:is(.stop, .midpoint):hover) .aim { visibility: hidden }

.stitch-edge { stroke: var(--ink); stroke-width: 4.6 }
.stitch { stroke: #fffaf0; stroke-width: 2.4 }
.stretched-thread, .pale-thread { stroke: var(--rust); stroke-width: 2 }
.blunder { fill: #de8d5599; stroke: var(--rust); stroke-width: 2 }
.held { fill: var(--pale-teal); stroke: var(--deep-teal) }

.callout { stroke: var(--ink); stroke-width: 1; fill: var(--paper); pointer-events: none }
.callout circle { stroke: none }
.callout text { fill: var(--ink); stroke: none; font-size: 23px; font-style: italic; text-anchor: middle }

/* A phone crops the tailor out while the route is planned, to leave more room for fingers.
   figure/workshop.stet says by how much. */
@media (max-width: 36rem) {
  figure { --figure-shape: 5 / 4 }
  .plate { display: grid; grid-template-columns: 100%; align-content: end; aspect-ratio: var(--figure-shape) }
  .picture { overflow: visible }
  .planning { width: var(--phone-width); margin-left: calc(-1 * var(--phone-pull)) }
}

/* The last figure isn't cropped, and has shrunk as well, so a phone doubles its letters. */
@media (max-width: 36rem), (max-width: 56rem) and (max-height: 26rem) {
  .picture:not(.planning) .callout circle { scale: 2 }
  .picture:not(.planning) .callout text { font-size: 46px }
  .picture:not(.planning) .callout path { stroke-width: 2 }
}
