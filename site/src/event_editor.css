.events li { flex-wrap: nowrap }
.time-fields { display: grid; grid-template-columns: 1fr 1fr; align-items: start; gap: 0.5rem 1rem }
.time-fields > small { grid-column: 1 / -1 }
