@import "stet/look";

/* The red of cochineal, which Oaxaca dyes its wool with. The build works out the other colors. */
@palette { color: #a3213f; gray: warm }

.sign-in { width: 100%; max-width: 24rem; margin-inline: auto }
.signed-out { visibility: hidden }
.sign-in-again { width: 26rem; border: 0; background: none; box-shadow: none }
.sign-in-again[open] { display: grid; gap: 1rem }
.sign-in-again > .row { order: -1 }
.sign-in-again::backdrop { background: var(--background) }
fieldset[name=code] { display: contents }

.form-card { max-width: 34rem }
.field { display: grid; gap: .375rem; align-content: start }
.form-dialog { width: 32rem; overflow: visible }
.form-dialog[open] { display: grid; gap: 1rem }
.form-dialog > * { margin: 0 }
.person, .with-icon { display: inline-flex; align-items: center; gap: .5rem }
.person { color: inherit; font-weight: 500; text-decoration: none }
.person:hover { text-decoration: underline }

.notice { flex-wrap: nowrap; padding: .75rem 1rem; border-radius: var(--radius); background: var(--muted) }
.notice > svg { flex: none }
.cards { display: grid; grid-template-columns: repeat(auto-fill, minmax(min(19rem, 100%), 1fr)); gap: 1rem; padding: 0; list-style: none }
.cards > li { display: flex; flex-direction: column; gap: .75rem; margin: 0 }
.cards .chosen { border-color: var(--primary); box-shadow: 0 0 0 1px var(--primary) }
.duties { flex: 1; white-space: pre-line; overflow-wrap: anywhere }
.willing { padding-top: .75rem; border-top: 1px solid var(--border) }
