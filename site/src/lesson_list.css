.tied-lesson { display: flex; gap: 0.5rem; margin: 0 }
.tied-lesson :global(svg) { flex: none; margin-top: 0.2em }
select { width: auto; max-width: min(16rem, 100%) }
