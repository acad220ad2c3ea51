.pair { display: grid; grid-template-columns: 1fr 1fr; gap: 1rem; align-items: start }
.against { display: grid; grid-template-columns: repeat(3, 1fr); gap: .5rem; margin: 0; padding: .75rem; border-radius: var(--radius); background: var(--muted) }
.against div { display: block }
.against dt { font-size: .8125rem; color: var(--muted-foreground) }
.against dd { margin: 0 }
