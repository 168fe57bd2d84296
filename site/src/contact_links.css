.contact-links a { max-width: 100%; border: 1px solid var(--border); background: var(--card); white-space: normal }
