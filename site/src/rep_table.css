.who { display: flex; align-items: center; gap: 0.625rem }

.strip { display: grid; grid-auto-flow: column; grid-auto-columns: minmax(0, 2.25rem); gap: 2px; padding-block: 0.25rem }
.heat { padding-block: 0.2rem; border-radius: 4px; line-height: 1.2; text-align: center; font-weight: 600; font-variant-numeric: tabular-nums }
.heat::before { content: attr(data-weekday); display: block; font-size: 0.625rem; font-weight: 400 }
.off { color: var(--muted-foreground); box-shadow: inset 0 0 0 1px var(--border) }
.free { background: var(--secondary); color: var(--muted-foreground) }
.quiet { background: color-mix(in srgb, var(--chart-1) 16%, transparent) }
.busy { background: color-mix(in srgb, var(--chart-1) 38%, transparent) }
.full { background: var(--primary); color: var(--primary-foreground) }
.over { background: var(--destructive-fill); color: var(--destructive-foreground) }

@media (max-width: 40rem) {
  .strip { grid-auto-flow: row; grid-template-columns: repeat(5, 2rem) }
}
