/* What's inside a figure. */

.picture {
  display: block;
  width: 100%;
  max-width: none;
  fill: none;
  stroke-width: 1.6;
  stroke-linecap: round;
  stroke-linejoin: round;
  user-select: none;
}

.outlined { stroke: var(--ink) }
.shade { fill: var(--ink); opacity: 0.2 }
.distance { opacity: 0.5 }
.sign { fill: var(--paper); font-weight: bold; text-anchor: middle }
.hidden-parts { opacity: 0.33 }

.pin { stroke: var(--ink); fill: #fffaf0; stroke-width: 2 }
.needle { fill: #fffaf0; stroke: var(--ink) }
.tongs-edge { stroke: var(--ink); stroke-width: 3.6 }
.tongs { stroke: var(--pale-teal); stroke-width: 1.4 }
