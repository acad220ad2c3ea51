.plot { display: block; width: 100%; max-height: 14rem }
text { font-size: 9.5px; fill: var(--muted-foreground); text-anchor: middle; dominant-baseline: central }
.limit { fill: var(--success-soft); stroke: var(--success-mark); stroke-width: .75 }
.axis { fill: none; stroke: var(--input); stroke-width: .4 }
.gap { stroke: var(--muted-foreground); stroke-width: .75 }
.too-wide { stroke: var(--destructive); stroke-width: 2.25 }
.lot { fill: var(--foreground); stroke: var(--background); stroke-width: 1 }
.mark { font-size: 8px; font-weight: 600; fill: var(--background) }

/* A label that has moved is hollow, so that it isn't taken for where the lot is. */
.moved .lot { fill: var(--background); stroke: var(--foreground); stroke-width: .6 }
.moved .mark, .dot { fill: var(--foreground) }
.leader { stroke: var(--foreground); stroke-width: .6 }

.level { stroke: var(--foreground); stroke-width: 1.5 }
.level-mark { font-size: 8.5px; font-weight: 600; fill: var(--foreground); text-anchor: start }
