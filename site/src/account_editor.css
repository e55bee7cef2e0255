.choices { --gap: 0.5rem; outline: none }
.choices .plain {
  display: flex;
  align-items: center;
  gap: 0.6rem;
  width: 100%;
  padding: 0.6rem 0.75rem;
  border: 1px dashed var(--input);
  border-radius: var(--radius);
  text-align: start;
}
.choices .plain:hover { background: var(--muted) }
.choices :global(svg) { flex: none; color: var(--primary-text) }
.label { flex: 1 }
.pin { margin-inline-end: 0.4rem }
.empty { border-radius: var(--radius); background: var(--muted) }

/* This takes no room, so that no button moves as it comes and goes, and a quick save doesn't flash. */
.unsaved { position: sticky; top: 4.5rem; z-index: 1; display: grid; place-content: center; width: 100%; height: 0; margin-block: -0.875rem; pointer-events: none }
.unsaved .badge { animation: appear 0s 0.5s backwards }
@keyframes appear { from { opacity: 0 } }
