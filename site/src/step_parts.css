/* The round icon for a kind of step. */
.channel { display: inline-grid; flex: none; place-items: center; width: 2rem; height: 2rem; border-radius: 50% }
.channel-call { background: var(--selected); color: var(--primary-text) }
.channel-email { background: var(--tint-3); color: var(--ink-3) }
.channel-message { background: var(--tint-5); color: var(--ink-5) }
.channel-visit { background: var(--tint-2); color: var(--ink-2) }

input[type=checkbox] { flex: none; align-self: center; margin: 0; width: 1.375rem; height: 1.375rem }
