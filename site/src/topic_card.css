.topic { --gap: 0.75rem; padding: 1rem }
h3 { margin: 0; font-size: 1rem }
h3 button { display: flex; align-items: center; gap: 0.6rem; width: 100%; font: inherit; text-align: start }
h3 :global(svg) { flex: none; color: var(--muted-foreground) }

/* Badges that don't fit beside the label go under it, together. */
.heading { display: flex; flex: 1; flex-wrap: wrap; align-items: center; gap: 0.3rem 0.6rem }
.heading > .label { flex: auto }
.asked { display: flex; flex-wrap: wrap; gap: inherit }

.others { display: flex; flex-wrap: wrap; align-items: center; gap: 0.3rem 0.8rem; max-width: none; margin: 0 }
.other { display: inline-flex; align-items: center; gap: 0.35rem }
.other :global(.pin) { width: 1.4rem; height: 1.4rem; border-width: 1px; font-size: 0.75rem }

.finding { padding: 0.6rem 0.9rem; border-radius: var(--radius); background: var(--navy-wash); break-inside: avoid }
.finding p { margin: 0.2rem 0 0; white-space: pre-wrap }

@media print {
  .topic { break-inside: auto }
  h3, .others { break-after: avoid }
  h3 :global(svg) { display: none }
}
