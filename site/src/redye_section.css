.redye { display: grid; grid-template-columns: minmax(0, 1fr); gap: .5rem; overflow-wrap: anywhere }
.redye > :global(*), .redye h3 { margin-block: 0 }
.redye .note { white-space: pre-line }
