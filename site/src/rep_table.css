.who { display: flex; align-items: center; gap: 0.625rem }

.strip { display: flex; gap: 2px }
.heat { flex: 0 1 2.1rem; width: 2.1rem; min-width: 0; border-radius: 4px; line-height: 1.9rem; text-align: center; font-size: 0.8125rem; font-variant-numeric: tabular-nums }
.monday:not(:first-child) { margin-inline-start: 0.5rem }
.off { color: var(--muted-foreground); box-shadow: inset 0 0 0 1px var(--border) }
.free { background: var(--secondary); color: var(--muted-foreground) }
.quiet { background: color-mix(in srgb, var(--chart-1) 16%, transparent) }
.busy { background: color-mix(in srgb, var(--chart-1) 38%, transparent) }
.full { background: var(--primary); color: var(--primary-foreground) }
.over { background: var(--destructive-fill); color: var(--destructive-foreground); font-weight: 700 }
