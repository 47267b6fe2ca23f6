.halves { display: grid; grid-template-columns: repeat(auto-fit, minmax(min(24rem, 100%), 1fr)); gap: 1.5rem; align-items: start }
.card > form { padding-top: 1rem; border-top: 1px solid var(--border) }
