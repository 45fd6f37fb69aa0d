/* The controls under and beside the figure. */

.book button.link { color: var(--deep-teal); font-size: 0.95rem; text-decoration: underline }

.book button:not(.link, .plain, .ghost, [role="tab"]) {
  border: 1.5px solid var(--ink);
  background: var(--button, var(--paper));
  color: var(--ink);
}

.book button:hover { --button: var(--pale-orange) }
.pedals { display: grid; grid-template-columns: minmax(0, 1fr) auto; gap: 0.25rem 1.8rem; align-items: end }

/* The tape measure lies under a slider that can't be seen. */

.time-strip { position: relative; padding-top: 1.2rem }
.time-strip input { position: absolute; inset: 0 -8px; width: calc(100% + 16px); max-width: none; height: 100%; margin: 0; opacity: 0; cursor: ew-resize }
.time-strip:has(:focus-visible) .tape { outline: 2px solid var(--deep-teal); outline-offset: 2px }
.tape { position: relative; height: 2.5rem; border: 1.5px solid var(--ink); background: var(--paper) }
.tape > * { position: absolute }
.tape b { height: 0.55rem; padding-left: 3px; border-left: 1px solid var(--ink); font-size: 0.75rem; font-weight: normal; line-height: 1.3rem }
.pedals .moving { top: 0; bottom: 0; background: var(--pale-orange) }
.pedals .sewing { bottom: 0.3rem; height: 0.6rem; border-right: 2px solid var(--paper); background: var(--deep-teal) }
.pedals .pausing { bottom: 0.53rem; border-top: 2px dotted var(--deep-teal) }
.tape-key { grid-column: 1 / -1; display: flex; flex-wrap: wrap; gap: 0 1rem; font-size: 0.88rem }
.tape-key i { display: inline-block; width: 1.2rem; margin-right: 0.3rem; vertical-align: middle }
.tape-key .moving { height: 0.9rem; border: 1px solid var(--rule) }
.playhead { top: -0.2rem; bottom: 0; margin-left: -1px; border-left: 2px solid var(--rust) }

.playhead span {
  position: absolute;
  bottom: 100%;
  width: 2.7rem;
  margin-left: -1.4rem;
  border-radius: 1rem;
  background: var(--rust);
  color: var(--paper);
  font-size: 0.8rem;
  font-style: normal;
  text-align: center;
}

/* The route. */

.stops header { display: flex; gap: 0.9rem; align-items: baseline }
.stops h3 { margin-right: auto }
.stops .other-leg { display: block; margin: 0.4rem 0 0.4rem auto }
.method { margin: 0.3rem 0 0; padding: 0.6rem 0.8rem 0.6rem 2rem; background: var(--pale-teal); list-style: decimal }
.margin .stops tr > :first-child { width: 5.6rem; text-align: start }
.stops tr > :last-child { width: 10.2rem }
.stop-buttons { display: flex; gap: 0.3rem; align-items: center }
.stop-number { width: 1.5rem; height: 1.5rem; border: 1.5px solid var(--ink); border-radius: 50%; font-size: 0.85rem; font-weight: bold; text-align: center }
.pause { display: flex; gap: 0.2rem; align-items: center; justify-content: end }
.pause span { width: 2.2rem; text-align: center; white-space: nowrap }
.pause button, .stop-buttons .icon { width: 1.6rem; min-width: 0; height: 1.6rem; min-height: 0; margin: 0 }

/* A pause changes these words, so their height is fixed. Otherwise a row would grow, and move the
   button that's being pressed. */

.arrival { display: block; height: 1.6rem; align-content: unsafe center; line-height: 0.9 }
.arrival em { color: var(--rust); font-size: 0.85rem; white-space: nowrap }

/* The treadle sinks when it's pressed. */

.book button.treadle {
  --button: var(--orange);
  width: 11.5rem;
  height: 2.8rem;
  margin-bottom: 4px;
  box-shadow: 0 4px 0 var(--ink);
  font-size: 1.15rem;
  font-weight: bold;
}

.book button.treadle:enabled:hover { --button: #e8a26f }
.book button.treadle:enabled:active { translate: 0 3px; box-shadow: 0 1px 0 var(--ink) }
.margin fieldset { margin: 0; padding: 0; border: 0 }

/* The examiner's report. */

.report { display: grid; gap: 0.5rem; padding: 0.9rem 1rem; border: 1.5px solid var(--ink); background: var(--paper) }

.stamp {
  justify-self: center;
  padding: 0.15rem 0.9rem;
  border: 4px double;
  color: var(--rust);
  font-size: 1.4rem;
  font-weight: bold;
  font-variant-caps: small-caps;
  letter-spacing: 0.1em;
  rotate: -4deg;
  scroll-margin: 1rem;
}

.stamp.passed { color: var(--deep-teal) }
.report .faults { display: grid; gap: 0.25rem; margin: 0; padding: 0 }
.report .faults:empty { display: none }
.faults li { display: grid; grid-template-columns: 4.8rem 1fr; align-items: baseline; justify-items: start; margin: 0 }
.report p { margin-block: 0 }
.report .stamp { margin-block: 0.4rem 0.6rem }
.remark { font-style: italic }

@media (prefers-reduced-motion: no-preference) {
  .stamp { animation: stamp 0.25s ease-in }
}

@keyframes stamp { from { scale: 1.5; opacity: 0 } }

.report .row { margin-top: 0.3rem }
.book .report .next { --button: var(--pale-teal); font-weight: bold }
.diploma { padding: 0.6rem; border: 4px double var(--deep-teal); background: var(--pale-teal); text-align: center }

.sound { margin-left: auto }

/* The exercises are thumb tabs, standing on the rule under the title. */

.masthead [role="tablist"] { gap: 0.3rem; margin: 0 0 -0.5rem; padding: 0; border: 0; box-shadow: none; overflow: visible }

.masthead [role="tab"] {
  justify-content: center;
  gap: 0.1rem;
  min-width: 3.75rem;
  margin: 0;
  padding: 0 0.3rem;
  border: 1.5px solid var(--ink);
  border-bottom: 0;
  border-radius: 0.5rem 0.5rem 0 0;
  background: var(--pale-teal);
  box-shadow: none;
  color: var(--ink);
  font-size: 1.1rem;
  font-weight: bold;
}

.masthead [role="tab"][aria-selected="true"] { background: var(--orange) }
.masthead [role="tab"] svg { width: 0.85rem; stroke-width: 3 }
.masthead [role="tab"]:last-child { flex: none; padding-inline: 0.5rem }
.marks { display: flex; gap: 0.1rem }
.marks:empty { display: none }

/* The queue of walk-ins. */

.book .queue { display: flex; flex-flow: row wrap; gap: 0.3rem 0.5rem; align-items: center; max-width: none; margin-bottom: 0.6rem; padding-bottom: 0.4rem; border-bottom: 1px solid var(--rule); font-size: 0.95rem }
.book .queue > * { margin: 0 }
.queue label { color: inherit; font-size: inherit }
.queue input { width: 4.2rem; border: 1.5px solid var(--ink); background: var(--paper); color: inherit; font-size: 1rem }
.queue :is(input, button) { height: 2.1rem; min-height: 0 }
.queue + h2 { margin-top: 0 }
.refusal { width: 100%; color: var(--rust); font-style: italic }
.standing { display: flex; flex-wrap: wrap; justify-content: space-between; gap: 0 0.5rem; width: 100% }
.his-marks, .his-marks b { display: flex; gap: 0.4rem; align-items: center; color: var(--deep-teal); font-size: 0.85rem }
.his-marks b { gap: 0.15rem }
.his-marks svg { width: 0.8rem; height: 0.8rem; stroke-width: 3 }

.notes { display: grid; gap: 0.3rem; font-size: 0.98rem }
.book details { margin: 0; padding: 0; border: 0 }
.book details.keys { margin-top: -0.9rem; font-size: 0.98rem }
.keys dl > * { padding-block: 0.15rem; border-color: var(--rule) }
.keys kbd kbd { border: 1px solid var(--rule); background: var(--paper); color: var(--ink); font-size: 0.9rem }
.book summary { min-height: 0; padding: 0.2rem 0; color: var(--deep-teal); font-weight: bold }
.book details > :not(summary) { margin: 0 0 0.3rem }

@media (max-width: 36rem) {
  .masthead hgroup { flex: 1 1 12rem }
  .book .masthead p { font-size: 0.68rem; letter-spacing: 0.08em }
  .masthead [role="tablist"] { width: 100% }
  .masthead [role="tab"] { flex: 1; min-width: 0; padding: 0; font-size: 1rem }
  .marks { flex-direction: column; gap: 0 }
  .masthead [role="tab"] svg { height: 0.85rem }
  .pedals { grid-template-columns: minmax(0, 1fr) }
  .time-strip { margin-inline: 0.75rem }
  .book button.treadle { order: 1; width: 100% }
  .pause button, .stop-buttons .icon, .stop-number { width: 2.1rem; height: 2.1rem }
}
