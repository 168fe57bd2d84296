.listings {
  display: grid;
  grid-template-columns: repeat(auto-fill, minmax(min(19rem, 100%), 1fr));
  gap: 1rem;
  margin-top: 1rem;
  padding: 0;
  list-style: none;
}
.listings > li { position: relative; display: grid; grid-template-rows: 1fr auto; margin: 0; padding: 0 }
.listings > li:hover { border-color: var(--ring) }
.listings h2 { margin: 0 0 0.15rem; font-size: 1.2rem; line-height: 1.25 }
.listings a { color: inherit; text-decoration: none }
/* The whole card is the link. */
.listings a::after { content: ""; position: absolute; inset: 0 }
.listings small { display: block; color: var(--muted-foreground); font-size: 0.875rem }

.what, .who { display: flex; gap: 0.75rem; padding: 1rem }
.who { align-items: center; min-height: 4.25rem; padding-block: 0.6rem; border-top: 1px solid var(--border) }
.who > :global(svg) { flex: none; width: 2.5rem; height: 1.25rem; color: var(--success) }
.who > :global(.badge) { margin-inline-start: auto }

@media print {
  .listings { grid-template-columns: 1fr 1fr; gap: 0.5rem }
  .listings > li { break-inside: avoid }
}
