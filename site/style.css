@import "stet/look";

@palette { color: #3056d3; gray: cool }

.sign-in { width: 100%; max-width: 24rem; margin-inline: auto }
.signed-out { visibility: hidden }
.sign-in-again { width: 26rem; border: 0; background: none; box-shadow: none }
.sign-in-again[open] { display: grid; gap: 1rem }
.sign-in-again > .row { order: -1 }
.sign-in-again::backdrop { background: var(--background) }
fieldset[name=code] { display: contents }

.wide-dialog { width: 42rem }

/* The round icon for a kind of step. */
.channel { display: inline-grid; flex: none; place-items: center; width: 2rem; height: 2rem; border-radius: 50% }
.channel-call { background: var(--selected); color: var(--primary-text) }
.channel-email { background: var(--tint-3); color: var(--ink-3) }
.channel-message { background: var(--tint-5); color: var(--ink-5) }
.channel-visit { background: var(--tint-2); color: var(--ink-2) }

.field-pairs { display: grid; grid-template-columns: repeat(auto-fit, minmax(14rem, 1fr)); gap: 1rem }
