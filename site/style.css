@import "stet/look";

/* Color is judged against neutral gray, so the page keeps its own color to a minimum. */
@palette { color: #27609e; gray: neutral; buttons: ink }

:root {
  --font-heading: "Iowan Old Style", "Palatino Linotype", Palatino, Georgia, serif;
  --selected: light-dark(#eaf1fb, #1c2a3d);
}

.me { display: flex; align-items: center; gap: .5rem; color: inherit; text-decoration: none }
.me small { display: block; line-height: 1.1; color: var(--muted-foreground) }

/* A name may be one long word, which has to give way. A reading never breaks. */
hgroup, .wrap { overflow-wrap: anywhere }
.with-swatches.number { white-space: nowrap }

.two-lines small { display: block; color: var(--muted-foreground) }
.sheet { width: 100%; max-width: 42rem; margin-inline: auto }
input.short { max-width: 8rem }
.with-swatches { display: inline-flex; align-items: center; gap: .625rem; vertical-align: middle; overflow-wrap: anywhere }
dialog.roomy { width: 40rem }
h1 .badge { vertical-align: middle; font-family: var(--font-sans); letter-spacing: 0 }
@media print { .screen-only { display: none } }
.password { max-width: 28rem }
.notice { font-size: 1.25rem }

.doorway { display: grid; gap: 2rem; align-content: center; min-height: 100dvh; max-width: 26rem; margin-inline: auto; padding: 2rem 1rem }
.doorway-brand { display: grid; gap: .5rem; justify-items: center; text-align: center }
.color-card { display: flex; gap: .375rem; margin-bottom: .75rem }

/* The stripes are strands of yarn, wound round a card. */
.color-card span { width: 2.5rem; height: 4rem; border-radius: .5rem; background-image: repeating-linear-gradient(174deg, transparent 0 4px, rgb(0 0 0 / 18%) 5px 6px) }
.doorway-brand strong { font: 600 1.75rem var(--font-heading) }
.doorway-brand p { color: var(--muted-foreground) }

.sign-in h1 { font-size: 1.25rem }
.sign-in { width: 100%; max-width: 24rem; margin-inline: auto }
.signed-out { visibility: hidden }
.sign-in-again { width: 26rem; border: 0; background: none; box-shadow: none }
.sign-in-again[open] { display: grid; gap: 1rem }
.sign-in-again > .row { order: -1 }
.sign-in-again::backdrop { background: var(--background) }
fieldset[name=code] { display: contents }
