@import "stet/look";

@palette { color: #0b6fa4; gray: cool }

/* Signing in */
.doorway {
  display: grid;
  grid-template-columns: repeat(auto-fit, minmax(min(100%, 20rem), 24rem));
  gap: 2rem 5rem;
  place-content: center;
  align-items: center;
  min-height: 100dvh;
  padding: 1.5rem;
  background: linear-gradient(transparent 55%, color-mix(in srgb, var(--primary) 16%, transparent));
}
.doorway-words { display: grid; gap: 1rem }
.doorway-words > * { margin: 0 }
.doorway-words svg { width: 3rem; height: 3rem; color: var(--primary-text) }
.doorway-words h1 { font-size: 2.5rem; line-height: 1.1 }
.doorway-words p { color: var(--muted-foreground); font-size: 1.1rem }
.sign-in { width: 100%; max-width: 24rem; margin-inline: auto }
.signed-out { visibility: hidden }
.sign-in-again { width: 26rem; border: 0; background: none; box-shadow: none }
.sign-in-again[open] { display: grid; gap: 1rem }
.sign-in-again > .row { order: -1 }
.sign-in-again::backdrop { background: var(--background) }
fieldset[name=code] { display: contents }

/* The frame */
.me { flex-wrap: nowrap }
.me > a { display: flex; gap: 0.6rem; align-items: center; min-width: 0; color: inherit; text-decoration: none }
.me small { display: block; color: var(--muted-foreground); text-transform: capitalize }

/* Forms and tables */
.short-form { max-width: 26rem }
.form-dialog { width: 32rem }
.form-dialog > h2 { margin-block-end: 1rem }
.field-pair { display: grid; grid-template-columns: repeat(auto-fit, minmax(11rem, 1fr)); gap: 1rem; align-items: start }
.limit-fields { display: grid; gap: 0.75rem }
.limit-fields .row { --gap: 0.4rem }
.limit-field { display: grid; grid-template-columns: minmax(0, 1fr) auto; gap: 0.5rem; align-items: end }
.limits { display: inline-grid; vertical-align: middle }
td strong { font-weight: 600 }
td strong + .badge, td .badge + .badge { margin-inline-start: 0.5rem }
.two-lines { display: inline-grid; line-height: 1.35; vertical-align: middle }
.two-lines small { color: var(--muted-foreground) }

/* Water */
:root {
  --water-free: light-dark(#5cc0ec, #3aa6d8);
  --water-promised: light-dark(#0b5480, #b5def5);
}
.gauge { display: flex; height: 0.6rem; border-radius: 1rem; overflow: hidden; background: var(--border) }
.gauge .free { background: var(--water-free) }
.gauge .promised { background: var(--water-promised) }
.gauge .taking, .key.taking::before { background: repeating-linear-gradient(-45deg, var(--water-promised) 0 3px, var(--water-free) 3px 7px) }
.with-gauge { display: inline-grid; grid-template-columns: 7rem 4.5rem; gap: 0.5rem; align-items: center }

/* A line with an icon, such as a deadline */
.fact { display: flex; gap: 0.4rem; align-items: start }
.fact > svg { flex: none; width: 1em; height: 1lh }
.late { font-weight: 600 }
.time-left { white-space: nowrap; font-weight: 600 }

/* Asking */
.step { --gap: 0.75rem; gap: 0.75rem; max-width: none; margin-block-start: 1.75rem }
.step > * { max-width: none; margin: 0 }
.point-choices { display: grid; grid-template-columns: repeat(auto-fill, minmax(min(100%, 15rem), 1fr)); gap: 0.6rem }
.point-choices button { display: grid; justify-content: start; gap: 0.1rem; align-content: start; padding: 0.8rem; text-align: start; background: var(--card) }
.point-choices small, .choice small { color: var(--muted-foreground) }
.days { display: grid; grid-template-columns: repeat(auto-fit, minmax(5rem, 1fr)); gap: 0.5rem }
.days button { display: grid; gap: 0.1rem; padding: 0.6rem 0.2rem; text-align: center; color: var(--muted-foreground) }
.point-choices button, .days button, .choice { border: 1px solid var(--border); border-radius: var(--radius) }
.other-day { display: flex; gap: 0.75rem; align-items: center; color: var(--muted-foreground) }
.other-day input { width: auto }
.step strong { font-weight: 600 }
.days .has-water { color: var(--foreground); box-shadow: inset 0 -4px var(--water-free) }
.step button[aria-pressed=true], .choice:has(:checked) {
  border-color: var(--primary);
  background: color-mix(in srgb, var(--primary) 9%, var(--card));
}
.test-choices { display: grid; grid-template-columns: repeat(auto-fill, minmax(min(100%, 19rem), 1fr)); gap: 0.6rem }
.choice { display: flex; gap: 0.75rem; align-items: start; margin: 0; padding: 0.8rem; cursor: pointer; background: var(--card) }
.choice.unlikely:not(:has(:checked)) { background: none; border-style: dashed }
.choice-words { display: grid; gap: 0.15rem; font-weight: 400 }
.choice-words .fact { margin-block-start: 0.25rem; font-size: 0.875em }
/* It keeps its room, so that nothing moves while a day is typed. */
.choice.no-day .fact { visibility: hidden }
.step > .ask-ending { max-width: 40rem; margin-block-start: 1rem }

/* One request or bottle */
.title-row { --gap: 0.6rem }
.with-aside { display: grid; grid-template-columns: minmax(0, 1fr) 18rem; gap: 2.5rem; align-items: start }
.with-aside > .stack { --gap: 1.5rem }
.with-aside section { --gap: 0.75rem }
.question { margin: 0; padding-inline-start: 1rem; border-inline-start: 3px solid var(--water-free) }
.question p { color: var(--foreground); font-size: 1.1rem }
.question p, .remark { white-space: pre-wrap; overflow-wrap: anywhere }
.question small, .timeline small, .facts dt { color: var(--muted-foreground) }
.result { color: var(--muted-foreground); font-size: 1.25rem }
.result strong { color: var(--foreground); font-size: 2.5rem; line-height: 1.1; overflow-wrap: anywhere }
.facts { display: grid; margin: 0 }
.facts > div { display: flex; align-items: baseline; gap: 1rem; justify-content: space-between; padding-block: 0.5rem; border-block-end: 1px solid var(--border) }
.facts dd { flex: none; max-width: 65%; margin: 0; font-weight: 600; text-align: end }
.comparisons li > div > * { white-space: normal; overflow-wrap: anywhere }
.timeline { margin: 0; padding: 0; list-style: none }
.timeline p, .question p, .bench-notes p { margin: 0 }
.timeline li { position: relative; margin: 0; padding: 0 0 0.9rem 1.25rem; overflow-wrap: anywhere }
.timeline li::before { content: ""; position: absolute; inset: 0.45em auto auto 0; width: 9px; height: 9px; border-radius: 50%; background: var(--water-free) }
.timeline li:not(:last-child)::after { content: ""; position: absolute; inset: 1.3em auto -0.2em 4px; width: 1px; background: var(--border) }

@media (width < 62rem) {
  .with-aside { grid-template-columns: minmax(0, 1fr); gap: 1.5rem }
}

/* Choosing a bottle */
.actions:empty { display: none }
.offer { --gap: 0.75rem }
.offer .row { --gap: 0.6rem }
.offer .gauge { height: 1rem }
.offer.unsuitable { background: none; border-style: dashed; box-shadow: none }
.offer.unsuitable .gauge { filter: grayscale(1); opacity: 0.5 }
.offer .alert { max-width: none; margin: 0 }
.offer .alert :is(p, ul, li) { margin: 0 }
.offer .alert a { color: inherit }
.legend { display: flex; gap: 1rem }
.offer-facts { display: grid; gap: 0.2rem }

/* The desk */
.setup ol { display: flex; flex-wrap: wrap; gap: 0.5rem 2rem; margin: 0; padding: 0 }
.setup li { margin: 0 }
.stats + .board, .setup + .stats { margin-block-start: 2rem }
.lane > h2 { margin: 0 }
.lane > .empty { margin: 0; border: 1px dashed var(--border); border-radius: var(--radius) }
.board { display: grid; grid-template-columns: repeat(auto-fit, minmax(min(100%, 17rem), 1fr)); gap: 1.25rem; align-items: start }
.lane, .lane ul { display: grid; grid-template-columns: minmax(0, 1fr); gap: 0.6rem }
.lane ul, .lane li { margin: 0; padding: 0; list-style: none }
.request-card { display: grid; align-content: start; height: 100%; gap: 0.1rem; padding: 0.85rem 1rem; color: inherit; text-decoration: none; overflow-wrap: anywhere }
.request-card:hover { border-color: var(--primary) }
.card-title { display: flex; gap: 0.35rem; align-items: start }
.card-title strong { flex: 1; font-weight: 600 }
.card-facts { display: grid; gap: 0.2rem; margin-block-start: 0.45rem; font-size: 0.9em }
.request-card .result { font-size: 1em }
.request-card .result strong { font-size: 1.5rem }
.excerpt { display: -webkit-box; -webkit-box-orient: vertical; -webkit-line-clamp: 3; overflow: hidden }
.bench-notes { background: light-dark(#fffbea, #26241c); border-color: light-dark(#eee3b8, #45402c) }
.bench-notes form { gap: 0.5rem; margin: 0 }
.bench-notes :is(form, form > div, textarea) { max-width: none }

/* One bottle */
.water { display: grid; grid-template-columns: clamp(4.5rem, 18vw, 8.5rem) 1fr; gap: clamp(1rem, 4vw, 2rem); align-items: center }
.water > * { margin: 0 }
.water .facts > div:last-child { border: 0 }
.bottle-drawing { width: 100%; height: auto }
.bottle-drawing .cap { fill: var(--muted-foreground) }
.bottle-drawing .glass { fill: var(--muted); stroke: var(--muted-foreground); stroke-width: 1.5 }
.bottle-drawing .free { fill: var(--water-free) }
.bottle-drawing .promised { fill: var(--water-promised) }
.bottle-drawing .marks { stroke: var(--muted-foreground) }
.key::before { content: ""; display: inline-block; width: 0.7em; height: 0.7em; margin-inline-end: 0.5em; border-radius: 2px; background: var(--border) }
.key.free::before { background: var(--water-free) }
.key.promised::before { background: var(--water-promised) }
.good-for { --gap: 0.4rem }
.lane .tiles { grid-template-columns: repeat(auto-fill, minmax(min(100%, 17rem), 1fr)) }
