@import "stet/look";

@palette { color: #1e3a9f }

/* Many of the people here see a little, so text is large, and even quiet text is strong. Navy and
   yellow are the colors of a guide's vest. */
:root {
  --font-size: 1.125rem;
  --spacing: 5px;
  --muted-foreground: light-dark(#3d4352, #c9cedb);
  --navy: #14235c;
  --vest: #ffd60a;
}

:focus-visible { outline: 3px solid light-dark(var(--navy), var(--vest)); outline-offset: 2px }
main:focus-visible { outline: none }

.skip { position: fixed; inset: 0.5rem auto auto 0.5rem; z-index: 100 }
.skip:not(:focus) { translate: 0 -200% }

.reading-width { max-width: 40rem }
.figures { display: grid; grid-template-columns: repeat(2, minmax(0, 9rem)); gap: 1rem }

legend { font-weight: 600 }
.two-lines { display: grid }

.tight { --gap: 0.5rem }
.typed { white-space: pre-line }
.with-icon { display: flex; gap: 0.5em; overflow-wrap: anywhere }
.with-icon > svg { flex: none; margin-top: 0.2em }

.refusal { max-width: 40rem; margin: 3rem auto; padding-inline: 1rem }

.tiles { display: grid; grid-template-columns: repeat(auto-fill, minmax(min(100%, 19rem), 1fr)); gap: 1rem; padding: 0; list-style: none }
.tiles > li { margin: 0 }
.tiles .tick { margin-top: auto }
.chosen { border-color: var(--primary); box-shadow: 0 0 0 1px var(--primary); background: var(--selected) }
.person { display: flex; align-items: center; gap: 0.75rem; overflow-wrap: anywhere }
.person > .badge { margin-inline-start: auto }
.person :is(h3, h4) { margin: 0; font-size: 1.15em }
.tick { align-items: center; min-height: 2.75rem; font-weight: 600; cursor: pointer }
.tick input { flex: none; width: 1.6rem; height: 1.6rem; margin: 0 }

.notices { display: grid; gap: 0.5rem }
.notices:not(:has(.notice)) { position: absolute }
.notice { display: flex; align-items: center; gap: 0.75rem; padding: 0.75rem 1rem; border-radius: var(--radius); background: var(--vest); color: #111; font-weight: 600 }
.notice p { flex: 1; margin: 0; overflow-wrap: anywhere }
.notice button { background: var(--navy); color: white }
.notice :focus-visible { outline-color: var(--navy) }

/* Runs */
.date-tile, .list > li > .date-tile { display: grid; flex: none; place-content: center; gap: 0; width: 4rem; height: 4rem; border-radius: var(--radius); background: var(--navy); color: white; text-align: center; line-height: 1.1 }
.date-tile span { color: var(--vest); font-size: 0.85rem; font-weight: 700; letter-spacing: 0.08em; text-transform: uppercase }
.date-tile strong { font-size: 1.75rem }
.run { display: grid; grid-template-columns: repeat(auto-fit, minmax(min(100%, 22rem), 1fr)); align-items: start; gap: 1rem 2rem }
.run h2 { margin: 0; font-size: 1.25em }
.run.canceled h2 { text-decoration: line-through }

/* Where a run or a runner stands. The words always say it too, so nothing rests on the color. */
.verdict { display: grid; gap: 0.5rem; padding: 0.9rem 1.1rem; border-inline-start: 6px solid var(--primary); border-radius: var(--radius); background: var(--selected); overflow-wrap: anywhere }
.verdict.good { border-color: var(--success-mark); background: var(--success-soft) }
.verdict.wary { border-color: var(--warning-mark); background: var(--warning-soft) }
.verdict.bad { border-color: var(--destructive); background: var(--destructive-soft) }
.verdict button { justify-self: start; height: auto; min-height: 2.75rem; white-space: normal }
.verdict h3 { margin: 0; font-size: 1.15em }

.badges { display: flex; flex-wrap: wrap; gap: 0.4rem }
.schedule a { font-weight: 600 }

/* Cover */
.ties { display: grid; gap: 0.35rem; margin: 0; padding: 0.25rem 0; list-style: none }
.ties li { display: flex; flex-wrap: wrap; align-items: center; gap: 0 0.6rem; margin: 0 }

/* Signing in */
.welcome { display: grid; grid-template-columns: repeat(auto-fit, minmax(min(100%, 24rem), 1fr)); min-height: 100dvh }
.welcome .sign-in { align-self: center; margin-block: 2rem }
.pitch { display: grid; align-content: center; gap: 1.25rem; padding: clamp(1.5rem, 6vw, 5rem); background: var(--navy); color: white; font-size: 1.15em }
.pitch h1 { margin: 0; font-size: clamp(2rem, 5vw, 3.5rem); line-height: 1.05; color: var(--vest) }
.pitch svg { width: 3.5rem; height: 3.5rem; color: var(--vest) }
.pitch ol { display: grid; gap: 0.5rem; margin: 0; font-size: 0.9em }
.sign-in { width: min(100% - 2rem, 26rem); margin-inline: auto }
.signed-out { visibility: hidden }
.sign-in-again { width: 28rem; border: 0; background: none; box-shadow: none }
.sign-in-again[open] { display: grid; gap: 1rem }
.sign-in-again > .row { order: -1 }
.sign-in-again::backdrop { background: var(--background) }
fieldset[name=code] { display: contents }
