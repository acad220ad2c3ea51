.swatch { display: block; min-width: 1.25rem; min-height: 1.25rem; print-color-adjust: exact }

.swatches { display: inline-flex; flex: none; gap: 1px; overflow: hidden; border-radius: 4px; vertical-align: middle; outline: 1px solid var(--border) }
.swatches .swatch { height: 1.75rem }

.lab-numbers { display: inline-flex; flex-wrap: wrap; column-gap: .75em; font-variant-numeric: tabular-nums }
.lab-numbers span { white-space: nowrap }
.lab-numbers i { font-style: normal; color: var(--muted-foreground) }
