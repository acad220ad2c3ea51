.readings { display: grid; gap: .5rem }
.reading { display: grid; grid-template-columns: 8.5rem repeat(3, minmax(0, 1fr)); gap: .5rem; align-items: start }
.reading input { width: 100%; min-width: 0; font-variant-numeric: tabular-nums }
.headings { font-weight: 500 }
.headings small { font-weight: 400; color: var(--muted-foreground) }
.light { display: flex; align-items: center; gap: .5rem; min-height: 2rem }
.preview { display: grid; flex: none; width: 2rem; height: 2rem; overflow: hidden; border: 1px dashed var(--border); border-radius: 4px }
.hint { color: var(--muted-foreground) }
.hint.danger { color: var(--destructive) }

@media (width < 34rem) {
  .reading { grid-template-columns: repeat(3, minmax(0, 1fr)) }
  .reading > :first-child { grid-column: 1 / -1 }
  .headings small { display: block }
}
