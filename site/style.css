@import "stet/look";

/* The build works out the page's colors from this one. `stet doc PAGE-PARTS.look` has the other settings, and the classes. */
@palette { color: #1f4e79 }

/* Navy is for what's settled, so that the orange of a conflict stands out. */
:root {
  --font-size: 0.9375rem;
  --chevrons: repeating-linear-gradient(-45deg, #f6c431 0 1rem, #d9480f 1rem 2rem);
  --navy: #12283f;
  --navy-wash: color-mix(in srgb, var(--primary-text) 9%, var(--background));
  --ember: light-dark(#b4400b, #fb9a5b);
  --ember-wash: light-dark(#fff3ea, #37210f);
}

.shell > header {
  --background: var(--navy);
  --muted-foreground: #b9c8d9;
  border-bottom: 4px solid;
  border-image: var(--chevrons) 4;
  background: var(--navy);
}
.shell > header nav a:is([aria-current], :hover) { background: #ffffff1f }
.brand svg { background: #d9480f; color: white }
.toasts [data-kind] { align-items: start; max-height: 60dvh; overflow-y: auto }
.short-form { max-width: 28rem }

.welcome { display: grid; align-items: center; min-height: 100dvh; grid-template-columns: 1.1fr 1fr }
.welcome > section {
  align-self: stretch;
  align-content: center;
  justify-content: center;
  padding: clamp(1.5rem, 6vw, 5rem);
  border-bottom: 0.75rem solid;
  border-image: var(--chevrons) 12;
  background: var(--navy);
  color: #dbe6f2;
  font-size: 1.125rem;
}
.welcome h1 { color: white; font-size: clamp(1.75rem, 4vw, 3.25rem); line-height: 1.1 }
.welcome svg { color: #fb9a5b }
@media (width < 48rem) {
  .welcome { grid-template-columns: 1fr; align-content: start; gap: 1.5rem }
  .welcome > .sign-in { width: calc(100% - 2rem) }
}

.sign-in { width: 100%; max-width: 24rem; margin-inline: auto }
.signed-out { visibility: hidden }
.sign-in-again { width: 26rem; border: 0; background: none; box-shadow: none }
.sign-in-again[open] { display: grid; gap: 1rem }
.sign-in-again > .row { order: -1 }
.sign-in-again::backdrop { background: var(--background) }

.crew > li, .recalled > li { align-items: center }
.row-link { font-weight: 600 }
.label { overflow-wrap: anywhere }
.log-time {
  display: inline-flex;
  align-items: center;
  gap: 0.35em;
  color: var(--primary-text);
  font-variant-numeric: tabular-nums;
  font-weight: 600;
  white-space: nowrap;
}

.debrief { gap: 1.75rem }
.with-sidebar {
  display: grid;
  grid-template-columns: minmax(0, 3fr) minmax(0, 2fr);
  align-items: start;
  gap: 2rem 3rem;
}
@media (width < 52rem) {
  .with-sidebar { grid-template-columns: minmax(0, 1fr) }
}

.notice {
  display: flex;
  flex-wrap: wrap;
  align-items: center;
  gap: 0.75rem 1rem;
  padding: 1rem 1.25rem;
  border-radius: var(--radius);
  background: var(--navy-wash);
}
.notice > svg, .point > svg { width: 1.5rem; height: 1.5rem; color: var(--primary-text) }
.notice > hgroup { flex: 1 1 14rem }

/* An event's position in an order. */
.pin {
  display: inline-grid;
  flex: none;
  place-items: center;
  width: 1.75rem;
  height: 1.75rem;
  border: 2px solid var(--primary-text);
  border-radius: 50%;
  background: var(--background);
  color: var(--primary-text);
  font-size: 0.8125rem;
  font-weight: 700;
}

.handed-in { width: 100%; font-weight: 600 }
.handed-in progress { width: 100% }
.account-prompt {
  display: flex;
  flex-wrap: wrap;
  align-items: center;
  gap: 1rem 2rem;
  border-color: transparent;
  background: var(--navy-wash);
}
.account-prompt > hgroup { flex: 2 1 14rem }
.account-prompt > .handed-in { flex: 1 1 10rem }
.pin.logged { background: var(--primary-text); color: var(--background); print-color-adjust: exact }

/* What's folded, or left out by a pick, is still printed. */
@media screen {
  .put-away { display: none !important }
}

@media print {
  .screen-only, .shell > header, [role="tablist"], #notices { display: none }
  :focus-visible { outline: none }
}
