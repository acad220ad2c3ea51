.style-cards { display: grid; grid-template-columns: repeat(auto-fill, minmax(16rem, 1fr)); gap: 1.25rem; padding: 0; list-style: none }
.style-cards li { display: grid; margin: 0 }
.style-cards a { display: flex; flex-direction: column; gap: .25rem; overflow: hidden; padding-bottom: 1rem; border: 1px solid var(--border); border-radius: var(--radius); background: var(--card); color: inherit; text-decoration: none }
.style-cards a:hover { border-color: var(--muted-foreground) }
.style-cards h2, .style-cards p { margin: 0 1rem; overflow-wrap: anywhere }
.style-cards h2 { font-size: 1.125rem }
.style-cards p { font-size: .875rem }
.bands { display: grid; grid-template-columns: repeat(3, 1fr); gap: 1px; height: 7rem; margin-bottom: .625rem }
.style-cards .badges { gap: .375rem; margin-top: auto; padding-top: .375rem }
.search input { width: 16rem }
