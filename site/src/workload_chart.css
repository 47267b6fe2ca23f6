figure { margin: 0; padding: 1.25rem 1.5rem 1rem }
figcaption { display: flex; flex-wrap: wrap; justify-content: space-between; align-items: baseline; gap: 0.25rem 1rem; margin: 0 }
figcaption h2 { color: var(--foreground) }

.legend { display: flex; flex-wrap: wrap; gap: 0.125rem 0.875rem; margin: 0; padding: 0; list-style: none; font-size: 0.75rem; color: var(--muted-foreground) }
.legend li { display: flex; align-items: center; gap: 0.3rem; margin: 0 }
.legend i { width: 0.7rem; height: 0.7rem; border-radius: 2px }
.legend .dashes { width: 1rem; height: 0; border-top: 2px dashed var(--input); border-radius: 0 }

.days { display: flex; overflow-x: auto; padding: 0.75rem 0.75rem 0.25rem; margin-inline: -0.75rem }
.day { display: grid; grid-template-columns: 100%; justify-items: stretch; flex: 1 0 2.25rem; gap: 0; padding: 1.75rem 0 0.375rem; border-radius: var(--radius); text-align: center }
.day:hover { background: var(--muted) }
.new-week { margin-inline-start: 0.75rem }

.bar { position: relative; display: flex; flex-direction: column-reverse; height: 10.5rem; padding-inline: 15%; border-bottom: 1px solid var(--input) }
.limit-line { position: absolute; inset-inline: 0; border-top: 2px dashed var(--input) }
.segment { flex: none; border-radius: 3px }
.done { background: var(--success-mark) }
.planned { background: var(--chart-1) }
.late { background: var(--warning-mark) }
.added {
  background: repeating-linear-gradient(135deg, color-mix(in srgb, var(--chart-1) 35%, transparent) 0 3px, transparent 3px 6px);
  box-shadow: inset 0 0 0 1px var(--chart-1);
}

.total { margin-top: 0.25rem; font-variant-numeric: tabular-nums }
.date { font-size: 0.75rem; line-height: 1.25; color: var(--muted-foreground); white-space: nowrap }
.date span { display: block }

.limiting { background: var(--secondary) }
.limiting .date { color: var(--foreground); font-weight: 600 }
.flag {
  position: absolute; bottom: calc(100% + 0.4rem); left: 50%; translate: -50%;
  padding: 0 0.4rem; border-radius: 1rem; font-size: 0.6875rem; font-weight: 600; white-space: nowrap;
  background: var(--foreground); color: var(--background);
}

.over { background: var(--destructive-soft) }
.over .total { color: var(--destructive) }
.over .limit-line { border-top: 2px solid var(--destructive) }
