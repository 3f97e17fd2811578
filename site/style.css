@import "stet/look";

/* The build works out the page's colors from this one. `stet doc PAGE-PARTS.look` has the other settings, and the classes. */
@palette { color: #4d7c2a; gray: warm }

.sign-in { width: 100%; max-width: 24rem; margin-inline: auto }
.signed-out { visibility: hidden }
.sign-in-again { width: 26rem; border: 0; background: none; box-shadow: none }
.sign-in-again[open] { display: grid; gap: 1rem }
.sign-in-again > .row { order: -1 }
.sign-in-again::backdrop { background: var(--background) }

:root {
  --font-heading: "Iowan Old Style", "Palatino Linotype", Charter, Georgia, serif;
  --dry: light-dark(#d9a441, #c8963c);
  --balanced: light-dark(#5b9432, #79b04d);
  --soil: light-dark(#6b4a2f, #a47a54);
  --wet: light-dark(#4a90c2, #5b9fd0);
}

/* Layout */

.account-name { max-width: 9rem; overflow: hidden; white-space: nowrap; text-overflow: ellipsis }
main > form.card, .columns > .card:only-child { max-width: 30rem }
h1, h2, .tiles a { overflow-wrap: anywhere }
.spread { justify-content: space-between }
.halves { display: grid; grid-template-columns: 1fr 1fr; gap: 1rem }
.columns { align-items: start }

.cards {
  display: grid;
  grid-template-columns: repeat(auto-fill, minmax(min(var(--card-width, 19rem), 100%), 1fr));
  gap: 1rem;
}

.cards > .card { align-content: start }

/* A material's weight, split into its water and the rest */

.water-bar { display: inline-grid; grid-template-columns: min(16rem, 25vw) 2.25rem; gap: .5rem; align-items: center }

.water-bar::before {
  content: "";
  height: .5rem;
  border-radius: 1rem;
  background: linear-gradient(to right, var(--wet) var(--water), var(--dry) var(--water));
}

/* Piles */

.card.flagged { border-color: var(--destructive) }
.tiles { display: grid; grid-auto-flow: column; grid-auto-columns: minmax(16rem, 1fr); gap: .75rem; overflow-x: auto }
.tiles > .card { padding: .875rem; --gap: .75rem; align-content: space-between }
.tiles a, .pile h2 a { color: inherit; font-weight: 600 }

/* An older pile's name may show nothing, and its page is where that's mended. */
.pile h2 a { display: inline-block; min-width: 3rem }

/* Loads. A row has a load's text, and then its buttons, which go underneath if there's no room. */

.loads > li { flex-wrap: wrap; align-items: center; row-gap: .5rem }
.loads > li > .load { flex: 1 1 12rem }
.loads > li > .actions { flex: 0 1 auto; align-items: center; --gap: .5rem }
.loads > li > .verdicts { flex: 3 1 24rem }
.loads small { white-space: normal }
.loads .hint { flex-basis: 100%; grid-column: 1 / -1; color: var(--foreground) }
.load { display: grid; align-content: start; min-width: 0; overflow-wrap: anywhere }
.load > small:not(.danger) { color: var(--muted-foreground) }
.load .note { font-style: italic }

/* The book's two buttons go one above the other where its table is tight. */
.book-actions { --gap: .25rem; padding-block: .25rem }

.pairs { --card-width: 27rem }
.cards > .pair { align-content: space-between }
.pair-loads { display: grid; grid-template-columns: 1fr auto 1fr; gap: .375rem .75rem }
.pair-loads > svg { margin-top: .2rem; color: var(--primary-text) }

.bench .loads { max-height: 24rem; overflow-y: auto }
.bench .loads > li > .load { flex-basis: 8rem }
.trial { padding: 1rem; border-radius: var(--radius); background: var(--muted); --gap: .75rem }

/* What a load would do to each pile. Only those that can take it are buttons. */

.verdicts { display: grid; grid-template-columns: repeat(auto-fill, minmax(12rem, 1fr)); gap: .375rem }

.verdict {
  display: grid;
  gap: 0;
  place-content: center start;
  width: 100%;
  height: auto;
  padding: .375rem .625rem;
  border: 1px dashed var(--border);
  border-radius: var(--radius);
  color: var(--muted-foreground);
  font-size: .8125rem;
  line-height: 1.35;
  text-align: start;
  white-space: normal;
  overflow-wrap: anywhere;
}

.verdict > small { color: inherit; font-weight: 400; line-height: inherit }
.verdict.fits { border: 1px solid var(--balanced); background: var(--selected); color: var(--primary-text); font-weight: 600 }
.verdict.fits:hover { background: var(--primary); color: var(--primary-foreground) }

@media (max-width: 40rem) {
  .loads > li > .verdicts { order: 1; grid-template-columns: 1fr 1fr }
  .pair-loads { grid-template-columns: 1fr }
}
