.story { display: grid; grid-template-columns: minmax(0, 1fr); align-items: start; gap: 2.5rem }

/* The timeline stays in view while the room goes down the agenda beside it. It sticks by its foot,
   so one that's taller than the window first scrolls with the page, and none of it is cut off. */
@media screen and (width >= 60rem) {
  .story { grid-template-columns: minmax(0, 5fr) minmax(0, 6fr) }
  .order { position: sticky; bottom: 1rem; align-self: end; align-content: start; min-height: min(100%, 100dvh - 5.5rem) }
}

.stats { padding: 1rem 1.25rem; border-radius: var(--radius); background: var(--navy-wash) }
.stats > div { padding: 0; border: 0 }
@media (width >= 40rem) {
  .stats { display: grid; grid-template-columns: repeat(4, 1fr) }
}

.headway { margin-inline-start: 0.4rem; vertical-align: middle }
