.bench { display: grid; grid-template-columns: 22rem minmax(0, 1fr); gap: 2rem; align-items: start }
.pickers, .results { display: grid; grid-template-columns: minmax(0, 1fr); gap: 1.25rem }

.verdict { display: grid; grid-template-columns: auto 1fr; column-gap: .75rem; align-items: center; padding: .75rem 1rem; border-radius: var(--radius); background: var(--muted) }
.verdict :global(svg) { grid-row: span 2; width: 1.75rem; height: 1.75rem }
.verdict strong { font-size: 1.0625rem }
.verdict p { margin: 0; color: var(--foreground) }
.passes { background: var(--success-soft); color: var(--success) }
.fails { background: var(--destructive-soft); color: var(--destructive) }

.send { display: grid; grid-template-columns: 1fr auto; gap: .75rem; align-items: end }
.send button { align-self: end }
.send :global(.form-error) { grid-column: 1 / -1 }

/* The lots scroll by themselves, so that the verdict stays in view while they're picked. */
@media (width >= 62rem) {
  .pickers { position: sticky; top: 4rem; max-height: calc(100dvh - 5rem); overflow-y: auto }
}

@media (width < 62rem) {
  .bench { grid-template-columns: minmax(0, 1fr) }
}
