.standard { display: grid; grid-template-columns: repeat(4, minmax(0, 1fr)); gap: 1rem }
.target { display: grid; gap: .125rem; align-content: start; font-size: .875rem }
.chip-large { height: 5.5rem; margin-bottom: .375rem; border-radius: var(--radius); outline: 1px solid var(--border) }
.standard dl { display: block; margin: 0; padding-inline-start: .5rem }
.standard dt { font-size: .875rem; color: var(--muted-foreground) }
.standard dd { margin: 0 0 .5rem }
.tolerance { font: 600 1.75rem/1.2 var(--font-heading) }

@media (width < 44rem) {
  .standard { grid-template-columns: repeat(3, minmax(0, 1fr)); gap: .75rem .5rem }
  .standard dl { grid-column: 1 / -1; padding: 0 }
  .chip-large { height: 3.5rem }
}
