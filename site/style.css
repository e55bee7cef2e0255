@import "stet/look";

/* The build works out the page's colors from this one. `stet doc PAGE-PARTS.look` has the other settings, and the classes. */
@palette { color: #1f4e79 }

/* Navy is for what's settled, so that the orange of a conflict stands out. */
:root {
  --ember: light-dark(#b4400b, #fb9a5b);
  --ember-wash: light-dark(#fff3ea, #37210f);
}

.brand svg { color: var(--ember) }
.short-form { max-width: 28rem }

.welcome { display: grid; align-items: center; min-height: 100dvh; grid-template-columns: 1.1fr 1fr }
.welcome > section {
  align-self: stretch;
  align-content: center;
  justify-content: center;
  padding: clamp(1.5rem, 6vw, 5rem);
  border-bottom: 0.75rem solid;
  border-image: repeating-linear-gradient(-45deg, #f6c431 0 1rem, #d9480f 1rem 2rem) 12;
  background: #12283f;
  color: #dbe6f2;
  font-size: 1.125rem;
}
.welcome h1 { color: white; font-size: clamp(1.75rem, 4vw, 3.25rem); line-height: 1.1 }
.welcome svg { color: #fb9a5b }
@media (width < 48rem) {
  .welcome { grid-template-columns: 1fr; align-content: start; gap: 1.5rem }
  .welcome > .sign-in { width: calc(100% - 2rem) }
}

.sign-in { width: 100%; max-width: 24rem; margin-inline: auto }
.signed-out { visibility: hidden }
.sign-in-again { width: 26rem; border: 0; background: none; box-shadow: none }
.sign-in-again[open] { display: grid; gap: 1rem }
.sign-in-again > .row { order: -1 }
.sign-in-again::backdrop { background: var(--background) }
fieldset[name=code] { display: contents }

.label { overflow-wrap: anywhere }
.log-time {
  display: inline-flex;
  align-items: center;
  gap: 0.35em;
  color: var(--primary-text);
  font-variant-numeric: tabular-nums;
  font-weight: 600;
  white-space: nowrap;
}

.debrief { gap: 1.75rem }
.with-sidebar {
  display: grid;
  grid-template-columns: minmax(0, 3fr) minmax(0, 2fr);
  align-items: start;
  gap: 2rem 3rem;
}
@media (width < 52rem) {
  .with-sidebar { grid-template-columns: minmax(0, 1fr) }
}
