@import "stet/look";

/* The color is the indigo of a farmer's mo hom shirt. The type is large, for reading out of doors. */
@palette { color: #2f4b8f; gray: warm }

:root {
  --font-size: 16px;
  --radius: 12px;
  --font-sans: system-ui, "Noto Sans Thai", "Leelawadee UI", Thonburi, "Liberation Sans", sans-serif;
}

/* Each kind has a color, which is the same on every screen. */
.kind-wheelchair { --kind: light-dark(#2f4b8f, #a5b9f0) }
.kind-walker { --kind: light-dark(#1c6b52, #7fd6b4) }
.kind-bed { --kind: light-dark(#9a4a16, #f0b584) }

.picture {
  width: 1.75rem;
  height: 1.75rem;
  fill: none;
  stroke: currentColor;
  stroke-width: 2;
  stroke-linecap: round;
  stroke-linejoin: round;
}

.tile {
  display: grid;
  flex: none;
  place-items: center;
  width: 3rem;
  height: 3rem;
  border-radius: var(--radius);
  color: var(--kind);
  background: color-mix(in srgb, var(--kind) 13%, transparent);
}

/* A heading between a picture and its buttons. */
.titled { display: flex; flex-wrap: wrap; align-items: center; gap: .75rem }
.titled > hgroup { flex: 1 1 9rem; min-width: 0 }

.cards {
  display: grid;
  grid-template-columns: repeat(auto-fill, minmax(min(100%, var(--card-width, 16rem)), 1fr));
  gap: 1rem;
  padding: 0;
  list-style: none;
}
.cards.single { grid-template-columns: minmax(0, 1fr) }
.cards.roomy { --card-width: 24rem }
.cards:empty { display: none }
.cards > li { display: flex; flex-direction: column; gap: .75rem; margin: 0; overflow-wrap: anywhere }

.period { display: flex; flex-wrap: wrap; align-items: baseline; gap: 0 .75rem }

.tight { --gap: .375rem }

.contact { display: flex; flex-wrap: wrap; gap: .25rem 1.25rem; padding: 0; color: var(--muted-foreground) }
.contact > li { display: flex; align-items: center; gap: .375rem; margin: 0; overflow-wrap: anywhere }

/* The bar fills as the guaranteed period goes by. */
.guarantee { display: grid; gap: .375rem; font-size: .9375rem }
.guarantee .bar { height: .5rem; border-radius: 1rem; overflow: hidden; background: color-mix(in srgb, var(--kind) 16%, transparent) }
.guarantee .bar > div { height: 100%; background: var(--kind) }
.guarantee.over .bar > div { background: var(--border) }
.guarantee p { display: flex; flex-wrap: wrap; justify-content: space-between; gap: 0 1rem }

.kind-chip { display: inline-flex; align-items: center; gap: .25rem; margin-inline-end: .75rem; color: var(--kind); white-space: nowrap }
.kind-chip .picture { width: 1.25rem; height: 1.25rem }

.stocks { display: grid; grid-template-columns: repeat(auto-fit, minmax(min(100%, 18rem), 1fr)); gap: .5rem 1rem; padding: 0; list-style: none }
.stock { position: relative; display: grid; grid-template-columns: auto 1fr; align-items: center; gap: 0 .875rem; margin: 0; padding: .75rem 1rem }
.stock .tile { grid-row: span 2 }
.stock h2 { font-size: 1rem }
.stock a { color: inherit; text-decoration: none }
.stock a::after { content: ""; position: absolute; inset: 0 }
.stock dl { display: flex; flex-wrap: wrap; gap: 0 .875rem; font-size: .875rem; color: var(--muted-foreground) }
.stock dl > div { display: flex; flex-direction: row-reverse; align-items: baseline; gap: .25rem }
.stock dt { color: inherit }
.stock dd { margin: 0; font-size: 1.125rem; font-weight: 600 }

.visit { border-top: 4px solid var(--kind) }
.visit blockquote { padding: .75rem 1rem; border: 0; border-radius: var(--radius); color: inherit; background: color-mix(in srgb, var(--kind) 8%, transparent) }
.visit blockquote small { display: block; color: var(--kind); font-weight: 600 }

.position { display: grid; flex: none; place-items: center; width: 3rem; height: 3rem; border: 2px solid var(--kind); border-radius: 50%; color: var(--kind); font-size: 1.25rem; font-weight: 600 }
.step { display: flex; gap: .5rem }
.step > svg { flex: none; margin-top: .2em }

.kind-choice { display: grid; grid-template-columns: repeat(3, 1fr); gap: .5rem }
.kind-choice label { display: grid; justify-items: center; align-content: start; gap: .25rem; padding: .75rem .25rem; border: 2px solid var(--border); border-radius: var(--radius); text-align: center; cursor: pointer }
.kind-choice label:has(:checked) { border-color: var(--kind); background: color-mix(in srgb, var(--kind) 10%, transparent) }
.kind-choice .picture { width: 2.25rem; height: 2.25rem; color: var(--kind) }
.kind-choice .field-error { grid-column: 1 / -1 }

.actions { display: flex; flex-wrap: wrap; gap: .5rem; margin-top: auto }
.actions > button { flex: 1 1 8rem }

.undo { display: flex; flex-wrap: wrap; justify-content: space-between; gap: .25rem 1rem; padding: .75rem 1rem; border-radius: var(--radius); background: var(--muted) }

.note-form { display: grid; grid-template-columns: 1fr auto; align-items: start; gap: .5rem }
.note-form textarea { min-height: 0 }

.diary { padding: 0; list-style: none }
.diary > li { position: relative; margin: 0 0 0 .375rem; padding: 0 0 1.125rem 1.25rem; border-inline-start: 2px solid var(--border); overflow-wrap: anywhere }
.diary > li:last-child { border-color: transparent }
.diary > li::before { content: ""; position: absolute; top: .375rem; left: -7px; width: 12px; height: 12px; border-radius: 50%; background: var(--kind, var(--muted-foreground)) }
.diary small { display: block; color: var(--muted-foreground) }

/* Words that a volunteer wrote. */
.written { white-space: pre-line; overflow-wrap: anywhere }

.me { margin-inline-start: auto; color: inherit; text-decoration: none }

.sign-in { width: 100%; max-width: 24rem; margin-inline: auto }
.signed-out { visibility: hidden }
.sign-in-again { width: 26rem; border: 0; background: none; box-shadow: none }
.sign-in-again[open] { display: grid; gap: 1rem }
.sign-in-again > .row { order: -1 }
.sign-in-again::backdrop { background: var(--background) }
