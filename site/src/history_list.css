.history { padding: 0; list-style: none }

/* Each entry hangs from a dot on a line. */
.history > li {
  position: relative;
  margin: 0 0 0 0.4rem;
  padding: 0 0 1.5rem 1.4rem;
  border-inline-start: 2px solid var(--border);
}
.history > li:last-child { padding-bottom: 0; border-color: transparent }
/* On paper, the line doesn't run on towards a struck entry. */
@media print {
  .history > li:not(:has(~ :not(.struck))) { padding-bottom: 0; border-color: transparent }
}
.history > li::before {
  content: "";
  position: absolute;
  top: 0;
  left: calc(-0.45rem - 1px);
  width: 0.9rem;
  height: 0.9rem;
  border: 2px solid var(--input);
  border-radius: 50%;
  background: var(--background);
}
.history > .stands::before { background: var(--input) }
.history > .stands.accepted::before { border-color: var(--success-mark); background: var(--success-mark) }

h3 { margin: 0.3rem 0 0; font-size: 1rem }
small, .when, .replaced h3, .struck :is(h3, blockquote) { color: var(--muted-foreground) }
.struck :is(h3, blockquote) { text-decoration: line-through }
.when { display: flex; flex-wrap: wrap; gap: 0.5rem; align-items: center; min-height: 0.9rem; margin: 0; font-size: 0.875rem; line-height: 1 }
.history > li > small { display: block }
.byline { margin: 0.2rem 0 0 }
.byline button { margin-inline-start: 0.5rem; font-size: 0.875rem }

blockquote {
  margin: 0.25rem 0;
  padding: 0;
  border: 0;
  color: inherit;
  font: italic 1.1rem / 1.4 var(--font-heading);
  white-space: pre-line;
}
