.redyes { margin-bottom: 1.5rem; padding-bottom: .5rem }
.redyes li > div { overflow-wrap: anywhere }
