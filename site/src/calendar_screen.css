.halves { display: grid; grid-template-columns: repeat(auto-fit, minmax(min(24rem, 100%), 1fr)); gap: 1rem }
.card > form { margin-top: auto; padding-top: 1rem; border-top: 1px solid var(--border) }
