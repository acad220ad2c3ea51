.picker { display: block; min-width: 0 }
.picker legend { display: flex; justify-content: space-between; align-items: baseline; width: 100%; margin-bottom: .375rem }
.picker legend small, .about small { font-weight: 400; color: var(--muted-foreground) }
.picker > button { margin-top: .375rem }
.candidates { display: grid; gap: .25rem }

.candidate { display: grid; grid-template-columns: auto auto minmax(0, 1fr) auto; gap: 0 .5rem; align-items: center; padding: .375rem .625rem; border: 1px solid var(--border); border-radius: var(--radius); cursor: pointer }
.candidate:hover { background: var(--muted) }
.candidate:has(:checked) { border-color: var(--ring); background: var(--selected) }
.candidate input { grid-area: 1 / 1 / 3; margin: 0 }
.candidate .sample { grid-area: 1 / 2 / 3; width: 2rem; height: 2.25rem; border-radius: 4px }
.candidate :global(.distance) { grid-area: 1 / 4 }
.candidate strong { grid-area: 1 / 3; overflow-wrap: anywhere }

/* This stays on one line, so that a row doesn't move under the pointer when a clash appears. */
.candidate .about { display: flex; grid-area: 2 / 3 / 3 / 5; justify-content: space-between; gap: .5rem; white-space: nowrap }
.about small:first-child { overflow: hidden; text-overflow: ellipsis }
.about .clash { color: var(--destructive) }
