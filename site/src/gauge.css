.distance { display: inline-flex; align-items: center; gap: .375rem; vertical-align: middle; font-variant-numeric: tabular-nums; white-space: nowrap }
.gauge { display: flex; width: 2.5rem; height: .375rem; overflow: hidden; border-radius: 1rem; background: var(--border); print-color-adjust: exact }
.gauge span { background: var(--success-mark) }
.over { font-weight: 600; color: var(--destructive) }
.over .gauge span { background: var(--destructive) }
