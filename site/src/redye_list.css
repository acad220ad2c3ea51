.redyes { margin-bottom: 1.5rem; padding-bottom: .5rem }
.redyes li > div { overflow-wrap: anywhere }

/* The look would cut these to one line, and the note may be an instruction. */
.redyes li small { white-space: pre-line }
