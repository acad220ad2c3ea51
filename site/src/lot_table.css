.buttons { display: inline-flex; align-items: center }
.lot-readings { display: block; margin: 0; text-align: start }
.lot-readings dt { font-size: .8125rem; color: var(--muted-foreground) }
.lot-readings dd { margin: 0 0 .5rem }
