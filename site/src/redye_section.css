.redye { display: grid; grid-template-columns: minmax(0, 1fr); gap: .5rem; overflow-wrap: anywhere }
.redye h3, .redye p { margin: 0 }
.redye .note { white-space: pre-line }
