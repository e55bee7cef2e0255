.tied-lesson { display: flex; gap: 0.5rem; margin: 0 }
.tied-lesson :global(svg) { flex: none; margin-top: 0.2em }
select { width: auto; max-width: min(16rem, 100%) }
form > div { flex: 1 1 14rem }

/* The look sets a row out differently if it has a button, which would show in the minutes. */
.lessons > li { align-items: center; gap: 0.75rem }
