.booth { display: grid; grid-template-columns: repeat(3, minmax(0, 1fr)); gap: .5rem 1rem; break-inside: avoid; print-color-adjust: exact }
figure { display: grid; grid-template-columns: minmax(0, 1fr); gap: .5rem; margin: 0 }
figcaption { display: flex; justify-content: space-between; min-height: 1.375rem; font-size: inherit; color: inherit }

/* A viewing cabinet is painted mid gray, in dark mode too. Only its lamp hints at the light. */
.cabinet { height: 11.5rem; padding: 1rem .5rem .5rem; border-radius: var(--radius); background: linear-gradient(var(--lamp), #bdbdbd 45%) }
.light-daylight { --lamp: #e3edfb }
.light-shop { --lamp: #f1f4e6 }
.light-home { --lamp: #fbe2b8 }

.key { display: flex; flex-wrap: wrap; grid-column: 1 / -1; justify-content: space-between; align-items: center; gap: .5rem 1rem }
.key small { color: var(--muted-foreground) }

@media (width < 44rem) {
  .booth { grid-template-columns: minmax(0, 1fr); gap: 1rem }
  figure { grid-template-columns: 2fr 3fr; align-items: center }
  figcaption { grid-column: 1 / -1 }
  .cabinet { height: 8.5rem }
}
