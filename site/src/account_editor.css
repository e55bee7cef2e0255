.choices { --gap: 0.5rem; outline: none }
.choices .plain {
  display: flex;
  align-items: center;
  gap: 0.6rem;
  width: 100%;
  padding: 0.6rem 0.75rem;
  border: 1px dashed var(--input);
  border-radius: var(--radius);
  text-align: start;
}
.choices .plain:hover { background: var(--muted) }
.choices :global(svg) { flex: none; color: var(--primary-text) }
.label { flex: 1 }
.pin { margin-inline-end: 0.4rem }
.empty { border-radius: var(--radius); background: var(--muted) }
