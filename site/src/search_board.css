.hero {
  --noticeboard: #234a35;
  --chalk: #f6f2e4;
  display: grid;
  gap: 1rem;
  padding: clamp(1.25rem, 4vw, 2.5rem);
  border-radius: calc(var(--radius) * 2);
  background: var(--noticeboard);
  color: var(--chalk);
}
.hero h1 { margin: 0; font-size: clamp(2rem, 5vw, 3rem); color: inherit }
.hero p { margin: 0; font-size: 1.1rem }
.search { max-width: 40rem; min-height: 3rem; font-size: 1.1rem; background-color: var(--card); color: var(--foreground) }

.chips { display: flex; flex-wrap: wrap; gap: 0.5rem }
.chips button { flex: none; border-radius: 2rem; background: #ffffff1f; color: inherit }
.chips button:hover { background: #ffffff38 }
.chips button:focus-visible { outline-color: var(--chalk) }
.chips button[aria-pressed=true] { background: var(--chalk); color: var(--noticeboard) }

@media (width < 40rem) {
  .chips { flex-wrap: nowrap; overflow-x: auto }
}

@media print {
  .hero { padding: 0; background: none; color: inherit }
  .search { display: none }
}
