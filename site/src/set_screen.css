.summary { display: grid; grid-template-columns: repeat(auto-fit, minmax(13rem, 1fr)); gap: 1rem; margin: 0; align-items: start }
.summary div { display: block }
.summary dt { color: var(--muted-foreground) }
.summary dd { margin: 0; overflow-wrap: anywhere }
.figure { font: 600 1.5rem/1.3 var(--font-heading) }
.summary .figure small, h2 small { display: inline; font: 400 .875rem var(--font-sans); color: var(--muted-foreground) }
.summary .note { margin-top: .375rem; white-space: pre-line }

@media print {
  section :global(td) { font-size: .75rem }
  section :global(.wrap) { min-width: 4rem }
}
