.casework {
  padding: clamp(1rem, 3vw, 1.5rem);
  border: 1px dashed var(--input);
  border-radius: calc(var(--radius) * 2);
  background: var(--card);
}
.casework > .columns { gap: 1.5rem 2.5rem }
.casework h2 { margin: 0 }
.privacy { display: flex; gap: 0.4rem; align-items: center; margin: 0 0 0.75rem; color: var(--muted-foreground); font-size: 0.875rem }

form { display: flex; flex-flow: row nowrap; gap: 0.5rem; align-items: start }
form > div { flex: 1; min-width: 0 }
textarea { width: 100%; min-height: 2.1rem }

.notes { display: grid; gap: 0.5rem; margin: 0; padding: 0; list-style: none }
.notes > li { margin: 0; padding: 0.6rem 0.8rem; border-radius: var(--radius); background: var(--warning-soft) }
.notes p { margin: 0; white-space: pre-line }
.notes button { margin-inline-start: 0.5rem; font-size: 0.875rem }
