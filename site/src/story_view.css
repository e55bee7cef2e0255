.story { display: grid; grid-template-columns: minmax(0, 1fr); align-items: start; gap: 2.5rem }

/* The timeline stays in view while the room goes down the list beside it. */
@media screen and (width >= 60rem) {
  .story { grid-template-columns: minmax(0, 5fr) minmax(0, 6fr) }
  .order { position: sticky; top: 4.5rem; max-height: calc(100dvh - 5.5rem); overflow-y: auto }
}

.stats { padding: 1rem 1.25rem; border-radius: var(--radius); background: var(--navy-wash) }
.stats > div { padding: 0; border: 0 }
@media (width >= 40rem) {
  .stats { display: grid; grid-template-columns: repeat(4, 1fr) }
}

.headway { margin-inline-start: 0.4rem; vertical-align: middle }
