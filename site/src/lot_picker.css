.picker { display: block; min-width: 0 }
.picker legend { display: flex; justify-content: space-between; align-items: baseline; width: 100%; margin-bottom: .375rem }
.picker legend small, .about small { font-weight: 400; color: var(--muted-foreground) }
.candidates { display: grid; gap: .25rem; max-height: 19rem; overflow-y: auto }

.candidate { display: grid; grid-template-columns: auto auto minmax(0, 1fr) auto; gap: 0 .5rem; align-items: center; padding: .375rem .625rem; border: 1px solid var(--border); border-radius: var(--radius); cursor: pointer }
.candidate:hover { background: var(--muted) }
.candidate:has(:checked) { border-color: var(--ring); background: var(--selected) }
.candidate input, .sample { grid-row: span 2; margin: 0 }
.candidate .sample { width: 2rem; height: 2.25rem; border-radius: 4px }
.candidate strong { overflow-wrap: anywhere }

/* This stays on one line, so that a row doesn't move under the pointer when a clash appears. */
.about { display: flex; grid-column: 3 / -1; justify-content: space-between; gap: .5rem; white-space: nowrap }
.about small:first-child { overflow: hidden; text-overflow: ellipsis }
.about .clash { color: var(--destructive) }
