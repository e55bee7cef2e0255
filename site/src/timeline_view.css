/* The arcs have the first column and the events the second, with a row for each event. */
.timeline { display: grid; grid-template-columns: 4rem minmax(0, 1fr); margin: 0; padding: 0; list-style: none }
.timeline > li { margin: 0 }

.stop { position: relative; display: flex; grid-column: 2; gap: 0.4rem }
.stop > div { flex: 1; min-width: 0 }
.stop:not(.last)::before {
  position: absolute;
  inset-block: 1.75rem 0;
  inset-inline-start: calc(0.875rem - 1px);
  border-inline-start: 2px solid var(--primary-text);
  content: "";
}
.stop.unsettled::before { border-inline-start: 2px dotted var(--muted-foreground) }
.stop button { padding: 0.15rem 0.4rem; border-radius: var(--radius); font-weight: 600; text-align: start }
.stop .badge { margin-inline-start: 0.4rem }
.stop .step { padding: 0.1rem 0.4rem 0.5rem }

.event-name { display: inline-flex; flex-wrap: wrap; gap: 0 0.6rem }
.step { display: block; color: var(--muted-foreground) }

/* An arc runs from the top of one row to the top of another, and is moved down to meet their pins. */
.arc {
  position: relative;
  top: 0.875rem;
  grid-column: 1;
  justify-self: end;
  border: 2px solid var(--ember);
  border-inline-end: 0;
  border-start-start-radius: 100% 50%;
  border-end-start-radius: 100% 50%;
  opacity: 0.5;
}

/* The minutes don't show what the person who prints them has picked, or is pointing at. */
@media screen {
  .stop button:hover, .stop button[aria-pressed="true"] { background: var(--navy-wash) }
  .stop.traced button { background: var(--ember-wash); box-shadow: inset 0 0 0 1px var(--ember) }
  .arc.traced { border-block-width: 3px; border-inline-start-width: 3px; opacity: 1 }
  .timeline:has(.traced) .arc:not(.traced) { opacity: 0.15 }
}
