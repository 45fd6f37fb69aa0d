/* What's inside a figure. */

.picture {
  display: block;
  width: 100%;
  max-width: none;
  fill: none;
  stroke-width: 1.6;
  stroke-linecap: round;
  stroke-linejoin: round;
  user-select: none;
}

.outlined { stroke: var(--ink) }
.shade { fill: var(--ink); opacity: 0.2 }
