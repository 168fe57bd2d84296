.updated { margin: 0.35rem 0 0; color: var(--muted-foreground); font-size: 0.875rem }
