.waiting { margin-bottom: 1.5rem; padding-bottom: .5rem }
