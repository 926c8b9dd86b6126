@import "stet/look";

@palette { color: #0b6fa4; gray: cool }

/* Signing in */
.doorway {
  display: grid;
  grid-template-columns: repeat(auto-fit, minmax(min(100%, 20rem), 24rem));
  gap: 2rem 5rem;
  place-content: center;
  align-items: center;
  min-height: 100dvh;
  padding: 1.5rem;
  background: linear-gradient(transparent 55%, color-mix(in srgb, var(--primary) 16%, transparent));
}
.doorway-words { display: grid; gap: 1rem }
.doorway-words svg { width: 3rem; height: 3rem; color: var(--primary-text) }
.doorway-words h1 { font-size: 2.5rem; line-height: 1.1 }
.doorway-words p { color: var(--muted-foreground); font-size: 1.1rem }
.sign-in { width: 100%; max-width: 24rem; margin-inline: auto }
.signed-out { visibility: hidden }
.sign-in-again { width: 26rem; border: 0; background: none; box-shadow: none }
.sign-in-again[open] { display: grid; gap: 1rem }
.sign-in-again > .row { order: -1 }
.sign-in-again::backdrop { background: var(--background) }
fieldset[name=code] { display: contents }

/* The frame */
.me { flex-wrap: nowrap }
.me > a { display: flex; gap: 0.6rem; align-items: center; min-width: 0; color: inherit; text-decoration: none }
.me small { display: block; color: var(--muted-foreground); text-transform: capitalize }

/* Forms and tables */
.short-form { max-width: 26rem }
.form-dialog { width: 32rem }
.form-dialog > h2 { margin-block-end: 1rem }
.field-pair { display: grid; grid-template-columns: repeat(auto-fit, minmax(11rem, 1fr)); gap: 1rem; align-items: start }
td strong { font-weight: 600 }
td strong + .badge, td .badge + .badge { margin-inline-start: 0.5rem }
.two-lines { display: inline-grid; line-height: 1.35; vertical-align: middle }
.two-lines small { color: var(--muted-foreground) }

/* Water */
:root {
  --water-free: light-dark(#5cc0ec, #3aa6d8);
  --water-promised: light-dark(#0b5480, #b5def5);
}
.gauge { display: flex; height: 0.6rem; border-radius: 1rem; overflow: hidden; background: var(--border) }
.gauge .free { background: var(--water-free) }
.gauge .promised { background: var(--water-promised) }
.with-gauge { display: inline-grid; grid-template-columns: 7rem 4.5rem; gap: 0.5rem; align-items: center }
