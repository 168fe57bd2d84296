.steps { display: grid; gap: 0.75rem; margin: 0; padding: 0; list-style: none }
.steps > li { display: flex; flex-wrap: wrap; gap: 0.6rem; align-items: start; margin: 0 }
.steps > li > :global(svg) { flex: none; margin-top: 0.25rem }
.steps p { flex: 1 1 14rem; margin: 0 }
.steps button { margin-inline-start: auto }
