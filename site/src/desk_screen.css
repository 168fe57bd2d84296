.tallies { display: grid; grid-template-columns: repeat(auto-fit, minmax(9rem, 1fr)); gap: 0.75rem }
.tallies a {
  display: grid;
  padding: 0.75rem 1rem;
  border-radius: calc(var(--radius) * 1.5);
  background: var(--tone-soft);
  color: var(--tone);
  text-decoration: none;
}
.tallies a:not([href]) { background: var(--muted); color: var(--muted-foreground) }
.tallies a[href]:hover span { text-decoration: underline }
.tallies strong { font: 600 2.25rem / 1.15 var(--font-heading) }

section { scroll-margin-top: 4.5rem }

.cases { display: grid; gap: 0.5rem; padding: 0; list-style: none }
.cases > li { display: grid; grid-template-columns: auto 19rem 1fr; gap: 0.75rem; align-items: center; margin: 0; padding: 0.9rem 1rem }
.cases h3 { margin: 0; font: 600 1.15rem / 1.25 var(--font-heading) }
.cases h3 a { color: inherit }

@media (width < 52rem) {
  .cases > li { grid-template-columns: auto 1fr }
  .next { grid-column: 1 / -1 }
}

@media (width < 40rem) {
  .tallies { grid-template-columns: 1fr; gap: 0.35rem }
  .tallies a { grid-template-columns: 2.25rem 1fr; align-items: center; padding-block: 0.4rem }
  .tallies strong { font-size: 1.5rem }
}
