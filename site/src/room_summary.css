.room { display: flex; flex-direction: column; gap: 0.75rem; padding: 1.5rem; background: var(--selected) }
.room strong { display: block; font-size: 4.5rem; font-weight: 700; line-height: 1.05; color: var(--primary-text) }
.room label { margin-top: auto }
.no-room { background: var(--warning-soft) }
.no-room strong { color: var(--warning) }
