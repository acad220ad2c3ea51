.waiting { margin-bottom: 1.5rem; padding-bottom: .5rem }
.no-buyer { margin-top: .25rem }
