@import "stet/look";

@palette { color: #3056d3; gray: cool }

.sign-in { width: 100%; max-width: 24rem; margin-inline: auto }
main > .sign-in { margin-top: 10dvh }
.signed-out { visibility: hidden }
.sign-in-again { width: 26rem; border: 0; background: none; box-shadow: none }
.sign-in-again[open] { display: grid; gap: 1rem }
.sign-in-again > .row { order: -1 }
.sign-in-again::backdrop { background: var(--background) }
fieldset[name=code] { display: contents }

.wide-dialog { width: 42rem }
.field-pairs { display: grid; grid-template-columns: repeat(auto-fit, minmax(14rem, 1fr)); gap: 1rem }

.with-aside { display: grid; grid-template-columns: minmax(0, 1fr) 21rem; gap: 1rem; align-items: start }

@media (max-width: 56rem) {
  .with-aside { grid-template-columns: minmax(0, 1fr) }
}

a.name { color: inherit; font-weight: 600; text-decoration: none }
a.name:hover { text-decoration: underline }
.notes { white-space: pre-wrap; overflow-wrap: anywhere }
textarea.tall { min-height: 12rem; max-height: 50dvh }
.list > li { align-items: center }
.list > li > * { align-self: center; margin-block: 0 }
