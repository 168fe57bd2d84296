.hero {
  --noticeboard: #234a35;
  --chalk: #f6f2e4;
  display: grid;
  gap: 1rem;
  padding: clamp(1.25rem, 4vw, 2.5rem);
  border-radius: calc(var(--radius) * 2);
  background: var(--noticeboard);
  color: var(--chalk);
}
.hero h1 { margin: 0; font-size: clamp(2rem, 5vw, 3rem); color: inherit }
.hero p { margin: 0; font-size: 1.1rem }
.search { max-width: 40rem; min-height: 3rem; font-size: 1.1rem; background-color: var(--card); color: var(--foreground) }

.chips { display: flex; flex-wrap: wrap; gap: 0.5rem }
.chips button { flex: none; border-radius: 2rem; background: #ffffff1f; color: inherit }
.chips button:hover { background: #ffffff38 }
.chips button:focus-visible { outline-color: var(--chalk) }
.chips button[aria-pressed=true] { background: var(--chalk); color: var(--noticeboard) }

.listings {
  display: grid;
  grid-template-columns: repeat(auto-fill, minmax(min(19rem, 100%), 1fr));
  gap: 1rem;
  margin-top: 1rem;
  padding: 0;
  list-style: none;
}
.listings > li { position: relative; display: grid; grid-template-rows: 1fr auto; margin: 0; padding: 0 }
.listings > li:hover { border-color: var(--ring) }
.listings h2 { margin: 0 0 0.15rem; font-size: 1.2rem; line-height: 1.25 }
.listings a { color: inherit; text-decoration: none }
/* The whole card is the link. */
.listings a::after { content: ""; position: absolute; inset: 0 }
.listings small { display: block; color: var(--muted-foreground); font-size: 0.875rem }

.what, .who { display: flex; gap: 0.75rem; padding: 1rem }
.who { align-items: center; min-height: 4.25rem; padding-block: 0.6rem; border-top: 1px solid var(--border) }
.who > :global(svg) { flex: none; width: 2.5rem; height: 1.25rem; color: var(--success) }
.who > :global(.badge) { margin-inline-start: auto }

@media (width < 40rem) {
  .chips { flex-wrap: nowrap; overflow-x: auto }
}

@media print {
  .hero { padding: 0; background: none; color: inherit }
  .search { display: none }
  .listings { grid-template-columns: 1fr 1fr; gap: 0.5rem }
  .listings > li { break-inside: avoid }
}
