.answer {
  display: grid;
  gap: 0.5rem;
  padding: clamp(1rem, 3vw, 1.75rem);
  border-radius: calc(var(--radius) * 2);
  background: var(--tone-soft);
}
.answer > * { margin: 0 }
.answer h2 { font-size: clamp(1.5rem, 4vw, 2rem); line-height: 1.15; color: var(--tone) }
.eyebrow { font-size: 0.8rem; font-weight: 600; letter-spacing: 0.06em; text-transform: uppercase }

.answer > :global(.contact-links):not(:empty) { margin-top: 0.5rem }
