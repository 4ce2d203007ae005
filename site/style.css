@import "stet/look";

/* The color is the indigo of a farmer's mo hom shirt. */
@palette { color: #2f4b8f; gray: warm }

/* The type and the buttons are large, for a phone that's held at someone's door. */
:root {
  --font-size: 16px;
  --spacing: 4.5px;
  --radius: 10px;
  --font-sans: system-ui, "Noto Sans Thai", "Leelawadee UI", Thonburi, sans-serif;
}

/* Each kind has a color, which is the same on every screen. */
.kind-wheelchair { --kind: light-dark(#2f4b8f, #a5b9f0) }
.kind-walker { --kind: light-dark(#1c6b52, #7fd6b4) }
.kind-bed { --kind: light-dark(#9a4a16, #f0b584) }

/* ## The frame */

/* This band has the checks of a pha khao ma, the cloth that's in every village house. */
.shell > header::after, .sign-in::before {
  content: "";
  position: absolute;
  inset: auto 0 0;
  height: 8px;
  background:
    linear-gradient(#ffffff59 50%, transparent 0),
    repeating-linear-gradient(90deg, #2f4b8f 0 16px, #d9a02b 0 24px, #2f4b8f 0 40px, #b5432f 0 48px);
}
.shell > header { padding-block: .5rem calc(.5rem + 8px) }
.brand .picture { color: var(--primary-text) }
.me { margin-inline-start: auto; flex-wrap: nowrap; --gap: .875rem }
.me > .row { --gap: .5rem; flex-wrap: nowrap; color: inherit; text-decoration: none; overflow-wrap: anywhere }
.language { display: flex; align-items: center; gap: .25rem; font-size: .875rem; text-decoration: none }

/* The bar grows to hold what's in it. Until there's room for one row, the links have their own. */
@media (width > 48rem) {
  .shell > header { flex-wrap: wrap; height: auto; row-gap: .25rem }
}
@media (48rem < width < 75rem) {
  .shell > header > nav { order: 1; flex-basis: 100% }
  main section { scroll-margin-top: 6rem }
}

main section { border-top: 1px solid var(--border); padding-top: 1.25rem }
main section > :where(:not(dialog)), .card > :where(:not(dialog)), .guarantee > *, .diary p { margin-block: 0 }
main > header > .stack { flex: 1 1 16rem }
main section > header { min-height: 2.25rem }
main .empty { padding-block: 1.5rem }
main form.card { align-content: start }
dialog > h2 { outline: none; text-wrap: wrap }
dialog form > p { margin: 0 }

/* On a phone, a toast goes above the row of links. */
@media (width < 48rem) {
  .toasts { --toasts-inset: auto 1rem 5rem auto }
}

.tight { --gap: .375rem }

.sign-in { position: relative; overflow: hidden; width: 100%; max-width: 26rem; margin-inline: auto; padding: 2.25rem 1.5rem 1.5rem }
.sign-in::before { inset: 0 0 auto }
.signed-out { visibility: hidden }
.sign-in-again { width: 28rem; border: 0; background: none; box-shadow: none }
.sign-in-again[open] { display: grid; gap: 1rem }
.sign-in-again > .row { order: -1 }
.sign-in-again::backdrop { background: var(--background) }

/* ## What the screens share */

.picture {
  flex: none;
  width: 1.75rem;
  height: 1.75rem;
  fill: none;
  stroke: currentColor;
  stroke-width: 2;
  stroke-linecap: round;
  stroke-linejoin: round;
}

.tile, .position { display: grid; flex: none; place-items: center; width: 3rem; height: 3rem; color: var(--kind) }
.tile { border-radius: var(--radius); background: color-mix(in srgb, var(--kind) 13%, transparent) }
.tile .picture { width: 2rem; height: 2rem }

/* This is a heading between a picture and its buttons. */
.titled { display: flex; flex-wrap: wrap; align-items: center; gap: .5rem .75rem }
.titled > hgroup { flex: 1 1 7rem; min-width: 0; gap: 0 }
.titled h3 { font-size: 1.125rem }

.cards {
  display: grid;
  grid-template-columns: repeat(auto-fill, minmax(min(100%, var(--card-width, 21rem)), 1fr));
  gap: 1rem;
  padding: 0;
  list-style: none;
}
.cards.single { grid-template-columns: minmax(0, 1fr); align-content: start }
.cards.roomy { --card-width: 24rem }
.cards:empty { display: none }
.cards > li { display: flex; flex-direction: column; gap: .75rem; margin: 0; overflow-wrap: anywhere }

.card > .actions { display: flex; flex-wrap: wrap; gap: .5rem; margin-top: auto }
.actions > button { flex: 1 1 auto; min-height: 2.75rem }

.contact { display: flex; flex-wrap: wrap; gap: .25rem 1.25rem; padding: 0; color: var(--muted-foreground) }
.contact > li { display: flex; align-items: center; gap: .375rem; margin: 0; overflow-wrap: anywhere }

/* These are words that a volunteer wrote. */
.written { white-space: pre-line; overflow-wrap: anywhere }

/* The bar fills as the guaranteed period goes by. */
.guarantee { display: grid; gap: .375rem; font-size: .9375rem }
.guarantee p { display: flex; flex-wrap: wrap; justify-content: space-between; gap: 0 1rem }
.guarantee .bar { height: .5rem; border-radius: 1rem; overflow: hidden; background: color-mix(in srgb, var(--kind) 16%, transparent) }
.guarantee .bar > div { height: 100%; background: var(--kind) }
.guarantee.over .bar > div { background: var(--border) }
.news { display: block }
.news > p { margin: 0 0 .5rem }

/* ## Today */

.visit .actions > button { flex-basis: 0; color: var(--primary-text); border: 1.5px solid; background: none; font-weight: 600 }
.visit .actions > button:hover { background: var(--muted) }
.visit blockquote { padding: .75rem 1rem; border: 0; border-radius: var(--radius); color: inherit; background: color-mix(in srgb, var(--kind) 9%, transparent) }
.visit blockquote small { display: block; color: var(--kind); font-weight: 600 }

.stocks { display: grid; grid-template-columns: repeat(auto-fit, minmax(min(100%, 20rem), 1fr)); gap: .5rem 1rem; padding: 0; list-style: none }
.stock { position: relative; display: grid; grid-template-columns: auto 1fr; align-items: center; gap: 0 .875rem; margin: 0; padding: .75rem 1rem }
.stock .tile { grid-row: span 2 }
.stock h3 a { color: inherit; text-decoration: none }
.stock h3 a::after { content: ""; position: absolute; inset: 0 }
.stock dl { display: flex; flex-wrap: wrap; gap: 0 .875rem; font-size: .875rem; color: var(--muted-foreground) }
.stock dl > div { display: flex; flex-direction: row-reverse; align-items: baseline; gap: .25rem }
.stock .unsuited { grid-column: 2; font-size: .875rem }
.stock dt { color: inherit }
.stock dd { margin: 0; font-size: 1.125rem; font-weight: 600 }

/* ## The waiting list */

.position { border: 2px solid; border-radius: 50%; font-size: 1.25rem; font-weight: 600 }
.step { display: flex; gap: .5rem }
.step > svg { flex: none; margin-top: .2em }
.line { display: grid; grid-template-columns: repeat(auto-fill, minmax(min(100%, 26rem), 1fr)); gap: 1rem 2.5rem }
.line > * { margin: 0 }
.order h3 { color: var(--muted-foreground); font-size: .9375rem }
.order li { flex-wrap: wrap; overflow-wrap: anywhere }
.order li > div { flex: 1 1 13rem }

.item-boxes { display: grid; gap: .625rem; overflow-wrap: anywhere }

.verdicts { display: grid; gap: .375rem; margin: 0; padding: 0; font-size: .9375rem }
.verdicts > li { display: flex; flex-wrap: wrap; justify-content: space-between; gap: 0 1rem; margin: 0 }

.kind-choice { display: grid; grid-template-columns: repeat(3, 1fr); gap: .5rem }
.kind-choice label {
  display: grid;
  grid-template-columns: 1fr;
  place-items: center;
  align-content: start;
  gap: .25rem;
  padding: .75rem .25rem;
  border: 2px solid var(--border);
  border-radius: var(--radius);
  font-size: .875rem;
  text-align: center;
  cursor: pointer;
}
.kind-choice label:has(:checked) { border-color: var(--kind); background: color-mix(in srgb, var(--kind) 10%, transparent) }
.kind-choice .picture { width: 2.25rem; height: 2.25rem; color: var(--kind) }
.kind-choice .field-error { grid-column: 1 / -1 }

/* ## Households */

.kind-chip { display: inline-flex; align-items: center; gap: .25rem; margin-inline-end: .75rem; color: var(--kind); white-space: nowrap; vertical-align: middle }
.kind-chip .picture { width: 1.25rem; height: 1.25rem }

.undo { display: flex; flex-wrap: wrap; justify-content: space-between; gap: .25rem 1rem; padding: .75rem 1rem; border-radius: var(--radius); background: var(--muted) }

.mistakes li { flex-wrap: wrap; overflow-wrap: anywhere }
.mistakes li > div { flex: 1 1 13rem }
.mistakes small { white-space: normal }
.outcome { display: grid; gap: .375rem }
.outcome > p { margin: 0 }

.note-form { display: grid; grid-template-columns: 1fr auto; align-items: start; gap: .5rem; max-width: none }
.note-form textarea { min-height: 0 }

.diary { padding: 0; list-style: none }
.diary > li { position: relative; margin: 0 0 0 .375rem; padding: 0 0 1.125rem 1.25rem; border-inline-start: 2px solid var(--border); overflow-wrap: anywhere }
.diary > li:last-child { border-color: transparent }
.diary > li::before { content: ""; position: absolute; top: .3rem; left: -7px; width: 12px; height: 12px; border-radius: 50%; background: var(--primary-text) }
.diary small { display: block; color: var(--muted-foreground) }
.diary .written { margin-top: .25rem; padding: .5rem .75rem; border-radius: var(--radius); background: var(--muted) }

/* ## Equipment and volunteers */

.email { display: block; font-weight: 400 }
.period { display: flex; flex-wrap: wrap; align-items: baseline; gap: 0 .75rem }
