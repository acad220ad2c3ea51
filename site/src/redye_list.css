.redyes { margin-bottom: 1.5rem; padding-bottom: .5rem }
.redyes li > div { overflow-wrap: anywhere }

/* The look would cut these to one line, and the note may be an instruction. */
.redyes li small { white-space: pre-line }

/* The card already has a border, and badges of different widths would leave the buttons ragged. */
.redyes details { padding-bottom: 0; border-bottom: 0 }
.redyes .row :global(button) { margin-inline-start: 0 }
