.owed { height: auto; max-width: 100%; padding-block: 0.4rem; white-space: normal; text-align: start }
.awaited { margin: 0.35rem 0.75rem }
