blockquote { font: italic 1.1rem / 1.4 var(--font-heading); white-space: pre-line }
