.aim { display: grid; gap: .5rem; padding: .75rem; border-radius: var(--radius); background: var(--muted) }
.aim p, .aim dd { margin: 0 }
.aim dl { display: grid; grid-template-columns: repeat(auto-fit, minmax(15rem, 1fr)); gap: .5rem 1rem; margin: 0; font-size: .875rem }
.aim dl div { display: block }
.aim dt { color: var(--muted-foreground) }
