@import "stet/look";

/* The red of cochineal, which Oaxaca dyes its wool with. The build works out the other colors. */
@palette { color: #a3213f; gray: warm }

:root {
  --font-heading: "Iowan Old Style", "Palatino Linotype", Palatino, Georgia, serif;
  --font-size: 15px;
}

h2 { font-family: var(--font-heading); font-size: 1.3rem }
main > section { border-top: 1px solid var(--border) }
.shell { min-height: calc(100dvh - 18px) }
.brand { min-width: 0; flex-shrink: 1 }
.brand span { overflow: hidden; text-overflow: ellipsis; white-space: nowrap }
.brand svg { flex: none }
.columns { align-items: start }
.list > li { align-items: center }
.list > li > div { flex: 1 1 10rem }
td .status { vertical-align: middle }

/* Stet's look keeps each of these to one line, which would cut off a date at its end. */
.list small { white-space: normal; overflow-wrap: anywhere }
td, td .status { white-space: normal }

.sign-in { width: 100%; max-width: 24rem; margin-inline: auto }
.signed-out { visibility: hidden }
.sign-in-again { width: 26rem; border: 0; background: none; box-shadow: none }
.sign-in-again[open] { display: grid; gap: 1rem }
.sign-in-again > .row { order: -1 }
.sign-in-again::backdrop { background: var(--background) }
fieldset[name=code] { display: contents }

.form-card { max-width: 34rem }
.field { display: grid; gap: .375rem; align-content: start }
.form-dialog { width: 32rem }
.form-dialog input[role=combobox], .form-dialog label > :has(input[role=combobox]) { width: 100% }
.form-dialog[open] { display: grid; gap: 1rem }
.form-dialog > * { margin: 0 }
.with-icon > svg { flex: none }
.person, .with-icon {
  display: inline-flex;
  align-items: center;
  gap: .5rem;
  vertical-align: middle;
}
.person { color: inherit; font-weight: 500; text-decoration: none }
.person:hover { text-decoration: underline }

.notice { padding: .75rem 1rem; border-radius: var(--radius); background: var(--muted) }
.notice > svg { flex: none }
.notice > p { flex: 1 1 14rem; max-width: none }
.notice button:not(.primary), .notice .button {
  background: var(--card);
  box-shadow: 0 0 0 1px var(--border);
}
.cards {
  display: grid;
  grid-template-columns: repeat(auto-fill, minmax(min(19rem, 100%), 1fr));
  gap: 1rem;
  padding: 0;
  list-style: none;
}
.cards > li { display: flex; flex-direction: column; gap: .75rem; margin: 0 }
.cards .chosen { border-color: var(--primary); box-shadow: 0 0 0 1px var(--primary) }
.duties { flex: 1; white-space: pre-line; overflow-wrap: anywhere }
.willing { padding-top: .75rem; border-top: 1px solid var(--border) }

.pair {
  display: grid;
  grid-template-columns: repeat(auto-fit, minmax(min(12rem, 100%), 1fr));
  gap: 1rem 1.5rem;
}
.term-card { display: grid; gap: 1.25rem }
.term-card h2 {
  font: 600 .75rem var(--font-sans);
  letter-spacing: .08em;
  text-transform: uppercase;
  color: var(--muted-foreground);
}
.term-card .person { font-size: 1.125rem }
.term-card small { color: var(--muted-foreground) }
.term-card .side { display: grid; gap: .375rem; align-content: start; justify-items: start }
.stint + .stint { margin-top: .75rem }

/* These can name several people or days, which may not fit on one line of a phone. */
.fixes button, .badge.stand-ins { max-width: 100%; height: auto; white-space: normal }
.fixes button { padding-block: .4rem; text-align: start }

/* Timelines. Each row has its words and then its track, and the years stand over the tracks. */
.timeline > ul:not(.legend) { margin: 0; padding: 0; list-style: none }
.timeline > ul:not(.legend) > li {
  display: grid;
  grid-template-columns: 1fr auto 42%;
  align-items: center;
  gap: .5rem 1.5rem;
  margin: 0;
  padding: .75rem 0;
  border-top: 1px solid var(--border);
}
.timeline a { color: inherit; font-weight: 500; text-decoration: none }
.timeline a:hover { text-decoration: underline }
.timeline small { display: block; color: var(--muted-foreground) }
.timeline .whole { grid-column: 1 / -2 }
small.free-days { color: var(--foreground) }
.years {
  display: flex;
  width: 42%;
  margin-inline-start: auto;
  font-size: .75rem;
  color: var(--muted-foreground);
}
.years span {
  flex: 1;
  min-width: 0;
  overflow: hidden;
  padding: .25rem;
  border-inline-start: 1px solid var(--border);
}
.track { position: relative; height: .875rem; border-radius: .25rem; background: var(--muted) }
.bar { border-radius: .25rem; print-color-adjust: exact }
.track .bar { position: absolute; inset-block: 0 }
.bar.in-person { background: light-dark(#2d5a7b, #7fb0d4) }
.bar.stand-in { background: var(--primary) }
.bar.vacant { background: repeating-linear-gradient(135deg, #e3a72f 0 3px, #e3a72f40 3px 7px) }
.bar.rest { background: light-dark(#b5cdb0, #4c6548) }
.today { position: absolute; inset-block: -.3rem; width: 2px; background: var(--foreground) }
.legend {
  display: flex;
  flex-wrap: wrap;
  gap: .5rem 1.25rem;
  margin: .75rem 0 0;
  padding: 0;
  list-style: none;
  font-size: .8125rem;
  color: var(--muted-foreground);
}
.legend li { display: flex; align-items: center; gap: .4rem; margin: 0 }
.legend .today { position: static; height: 1rem }
.legend .bar { width: 1.25rem; height: .75rem }

@media (max-width: 52rem) {
  .timeline > ul:not(.legend) > li { grid-template-columns: 1fr; justify-items: start }
  .timeline .whole { grid-column: auto }
  .timeline .track, .years { width: 100% }
}

/* An arrangement's three agreements are drawn as seals, which fill in as each is given. */
.arrangement { display: grid; gap: 1rem }
.arrangement > * { margin: 0 }
.arrangement > .row:first-child { align-items: start }
.arrangement blockquote {
  padding: .25rem 0 .25rem .875rem;
  border-inline-start: 3px solid var(--border);
  color: inherit;
  font-style: italic;
}
.arrangement hgroup { flex: 1 1 18rem }
.arrangement .badge { margin: 0 }
.arrangement blockquote, .reason { white-space: pre-line; overflow-wrap: anywhere }
.seals {
  display: grid;
  grid-template-columns: repeat(auto-fit, minmax(11rem, 1fr));
  gap: .75rem;
  padding: 0;
  list-style: none;
}
.seals li { display: flex; align-items: start; gap: .75rem; margin: 0 }
.seals small, .seals strong { display: block; line-height: 1.35 }
.seals small { color: var(--muted-foreground) }
.seal {
  display: grid;
  place-items: center;
  flex: none;
  width: 2.75rem;
  height: 2.75rem;
  border: 2px dashed var(--input);
  border-radius: 50%;
  color: var(--muted-foreground);
}
.signed .seal {
  border: 4px double var(--card);
  background: var(--primary);
  color: var(--primary-foreground);
  outline: 1px solid var(--primary);
  rotate: -8deg;
  print-color-adjust: exact;
}
.contact {
  display: grid;
  gap: .125rem;
  margin-top: .25rem;
  font-size: .875rem;
  overflow-wrap: anywhere;
}
.contact svg { flex: none; color: var(--muted-foreground) }

.own-standing {
  display: flex;
  flex-wrap: wrap;
  gap: .25rem 1.25rem;
  color: inherit;
  text-decoration: none;
}
.call-to-act hgroup { flex: 1 1 18rem }
.call-to-act .button { margin: 0 }
.call-to-act { border-inline-start: 4px solid var(--primary) }
.call-to-act :is(.still-needed, .free-count) { margin-top: .5rem; color: var(--foreground) }

/* A band of stepped frets, as on the walls of Mitla. */
.frieze { height: 18px; background: #a3213f url(./frieze.svg) repeat-x }
.welcome {
  display: grid;
  grid-template-columns: repeat(auto-fit, minmax(min(20rem, 100%), 1fr));
  align-items: center;
  gap: 2rem 4rem;
  min-height: 72dvh;
}
.welcome h1 {
  font-size: clamp(2.25rem, 5vw, 3.5rem);
  line-height: 1.05;
  color: var(--primary-text);
}
.welcome .lead { font-size: 1.25rem }
.welcome ol { display: grid; gap: .75rem; padding: 0; list-style: none }
.welcome li { display: flex; align-items: center; gap: .75rem; margin: 0 }
.welcome .seal {
  border: 0;
  background: color-mix(in srgb, var(--primary) 12%, transparent);
  color: var(--primary-text);
}

/* On a tablet the town's name needs the room more than the icons do. */
@media (min-width: 50rem) and (max-width: 64rem) {
  .shell > header nav svg { display: none }
}
