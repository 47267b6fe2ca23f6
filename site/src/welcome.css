a.card { color: inherit; text-decoration: none }
a.card:hover { border-color: var(--ring) }
a.card :global(svg) { width: 1.75rem; height: 1.75rem; color: var(--primary-text) }
