@import "stet/look";

@palette { color: #1e3a9f }

/* Many of the people here see a little, so text is large, and even quiet text is strong. Navy and
   yellow are the colors of a guide's vest. */
:root {
  --font-size: 1.125rem;
  --spacing: 5px;
  --muted-foreground: light-dark(#3d4352, #c9cedb);
  --primary-text: light-dark(#1e3a9f, #b4c6ff);
  --navy: #14235c;
  --vest: #ffd60a;
}

:focus-visible { outline: 3px solid light-dark(var(--navy), var(--vest)); outline-offset: 2px }
main:focus-visible { outline: none }

.skip { position: fixed; inset: 0.5rem auto auto 0.5rem; z-index: 100 }
.skip:not(:focus) { translate: 0 -200% }

/* The bar has the class `dark`, so its text is light in either mode. */
.shell > header { background: var(--navy); color: white }
.shell > header nav a { color: white }
.shell > header nav a[aria-current] { background: var(--vest); color: #111; outline-color: white }
.shell > header nav a > svg { color: inherit }
.brand { white-space: nowrap }
.brand > svg { background: var(--vest); color: var(--navy) }

/* Whatever is too long for its line is wrapped, so that nothing has to be scrolled to sideways.
   #notices is where Stet says why a call was refused. */
main, dialog, #notices { overflow-wrap: anywhere }

/* A button's label only wraps where --button-wrap allows it, since beside a heading it would be
   squeezed to a few letters a line. A table's buttons stay on one line. */
:is(main, dialog) :is(button, .button):not(table *) { max-width: 100%; height: auto; white-space: var(--button-wrap, nowrap) }
dialog, .list, .tiles, .verdict { --button-wrap: normal }
:is(dialog, .list, .tiles, .verdict) :is(button, .button) { min-height: 2.75rem }

/* A pale button is hard to find without an edge, and nothing is cut short with "…". */
main :is(button, .button):not(.primary, .danger, .ghost, .icon, th *) { box-shadow: inset 0 0 0 1px var(--input) }
.card { border-color: color-mix(in srgb, var(--input) 55%, transparent) }
.list small, .list strong { white-space: normal }
.list > li { flex-wrap: wrap; align-items: center }
.list > li > div { flex: 1 1 13rem }
.list .badge { max-width: 100%; height: auto; white-space: normal }

.reading-width { max-width: 40rem }
.forms { display: grid; grid-template-columns: repeat(auto-fit, minmax(min(100%, 26rem), 1fr)); align-items: start; gap: 1.5rem }
.forms > * { margin: 0 }
.figures { display: grid; grid-template-columns: repeat(2, minmax(0, 9rem)); gap: 1rem }

legend { font-weight: 600 }
#zone { width: 100% }
.two-lines { display: grid }

.tight { --gap: 0.6rem }
.tight > *, .run > *, .verdict > * { margin-block: 0 }
.typed { white-space: pre-line }
.with-icon { display: flex; gap: 0.5em }
.with-icon > svg { flex: none; margin-top: 0.2em }

.refusal { max-width: 40rem; margin: 3rem auto; padding-inline: 1rem }

.tiles { display: grid; grid-template-columns: repeat(auto-fill, minmax(min(100%, 19rem), 1fr)); gap: 1rem; padding: 0; list-style: none }
.tiles > li { margin: 0; padding: 1.1rem 1.25rem }
.tiles .tick { margin-top: auto }
.chosen { border-color: var(--primary); box-shadow: 0 0 0 1px var(--primary); background: var(--selected) }
.person { display: flex; align-items: center; gap: 0.75rem }
.person > .badge { margin-inline-start: auto }
.person :is(h3, h4) { margin: 0; font-size: 1.15em }
.tick { align-items: center; align-content: center; min-height: 2.75rem; font-weight: 600; cursor: pointer }
.tick input { flex: none; width: 1.6rem; height: 1.6rem; margin: 0 }

.notices { display: grid; gap: 0.5rem }
.notices:not(:has(.notice)) { position: absolute }
.notice { display: flex; flex-wrap: wrap; align-items: center; gap: 0.75rem; padding: 0.75rem 1rem; border-radius: var(--radius); background: var(--vest); color: #111; font-weight: 600 }
.notice p { flex: 1 1 14rem; max-width: none; margin: 0 }
.notice a { color: inherit; text-decoration-color: currentColor }
.waiting { max-width: none; margin-bottom: 1.5rem }
.waiting + * { margin-top: 0 }
.notice button { background: var(--navy); color: white }
.notice :focus-visible { outline-color: var(--navy) }

/* Runs */
.date-tile, .list > li > .date-tile { display: grid; flex: none; place-content: center; gap: 0; width: 4rem; height: 4rem; border-radius: var(--radius); background: var(--navy); color: white; text-align: center; line-height: 1.1 }
.date-tile span { color: var(--vest); font-size: 0.85rem; font-weight: 700; letter-spacing: 0.08em; text-transform: uppercase }
.date-tile strong { font-size: 1.75rem }
.run { display: grid; grid-template-columns: repeat(auto-fit, minmax(min(100%, 22rem), 1fr)); align-items: start; gap: 1rem 2rem }
.run h2 { margin: 0; font-size: 1.25em; text-wrap: pretty }
.run.canceled h2 { text-decoration: line-through }

/* Where a run or a runner stands. The words always say it too, so nothing rests on the color. */
.verdict { display: grid; gap: 0.5rem; padding: 0.9rem 1.1rem; border-inline-start: 6px solid var(--primary); border-radius: var(--radius); background: var(--selected) }
.verdict.good { border-color: var(--success-mark); background: var(--success-soft) }
.verdict.wary { border-color: var(--warning-mark); background: var(--warning-soft) }
.verdict.bad { border-color: var(--destructive); background: var(--destructive-soft) }
.verdict :is(button, .button) { justify-self: start }
.verdict h3 { margin: 0; font-size: 1.15em }

.badges { display: flex; flex-wrap: wrap; gap: 0.4rem }
.schedule > li > div:not(.date-tile) { flex-basis: 16rem }
.going > li > div > button { width: fit-content; margin-top: 0.4rem }
.schedule a { font-weight: 600 }

/* Cover */
td:has(.ties) { grid-column: 1 / -1 }
.ties { font-size: var(--font-size); display: grid; gap: 0.35rem; margin: 0; padding: 0.25rem 0; list-style: none }
.ties li { display: flex; flex-wrap: wrap; align-items: center; gap: 0 0.6rem; margin: 0 }

/* Signing in */
.welcome { display: grid; grid-template-columns: repeat(auto-fit, minmax(min(100%, 24rem), 1fr)); min-height: 100dvh }
.welcome .sign-in { align-self: center; margin-block: 2rem }
.pitch { display: grid; align-content: center; gap: 1.25rem; padding: clamp(1.5rem, 6vw, 5rem); background: var(--navy); color: white; font-size: 1.15em }
.pitch h1 { margin: 0; font-size: clamp(2rem, 5vw, 3.5rem); line-height: 1.05; color: var(--vest) }
.pitch svg { width: 3.5rem; height: 3.5rem; color: var(--vest) }
.pitch ol { display: grid; gap: 0.5rem; margin: 0; font-size: 0.9em }
.sign-in { width: min(100% - 2rem, 26rem); margin-inline: auto }
.signed-out { visibility: hidden }
.sign-in-again { width: 28rem; border: 0; background: none; box-shadow: none }
.sign-in-again[open] { display: grid; gap: 1rem }
.sign-in-again > .row { order: -1 }
.sign-in-again::backdrop { background: var(--background) }
fieldset[name=code] { display: contents }

/* Smaller windows, from the widest to the narrowest */

/* The bar wraps, since a captain's links don't fit on one line once the page is zoomed. */
@media (48rem < width < 76rem) {
  .shell > header { position: static; flex-wrap: wrap; row-gap: 0.25rem; height: auto; padding-block: 0.5rem }
  .shell > header nav { order: 1; flex: 1 0 100%; flex-wrap: wrap }
  .shell > header > .row { margin-inline-start: auto }
}

@media (max-width: 48rem) {
  .brand { font-size: 1rem; white-space: normal }
  .shell > main { padding-inline: 16px }
  .shell > header nav { background: var(--navy) }
  .shell > header nav a { font-size: 0.85rem }
}

/* A rem follows the browser's font size, so this is for large text as well as for a small window.
   Bars that stay in view would hide too much here, so the links wrap, and scroll with the page. */
@media (width < 22rem), (width <= 48rem) and (height < 22rem) {
  .shell > header { position: static; flex-wrap: wrap; gap: 0.25rem; height: auto; padding: 8px }
  .shell > header nav { position: static; display: flex; flex: 1 0 100%; flex-wrap: wrap; gap: 0.25rem; height: auto; padding: 0; border: 0 }
  .shell > header nav a { flex: 1 0 auto; height: auto; padding: 0.35rem 0.5rem }
  .shell > header svg { display: none }
}

/* With so few letters to a line, things go one below another, and give up their margins. */
@media (width < 22rem) {
  dialog, #notices { inset-inline: 8px; width: auto; min-width: 0; max-width: none; margin-inline: 0 }
  .pitch, .card, .tiles > li, .verdict, .notice, dialog, #notices { padding-inline: 12px }
  main > header, form > footer, #notices p, .person, .table-order, .table-page-size, .pagination { flex-wrap: wrap }
  main { --button-wrap: normal }
  :is(main, dialog) :is(button, .button):not(.icon) { flex-basis: auto; min-height: 2.75rem }
  .figures { grid-template-columns: repeat(auto-fit, minmax(5rem, 9rem)) }
  .table-order select { flex-basis: 100% }
  .data-table td { padding-inline: 0 }
  .data-table td::before { position: static; display: block; float: none; width: auto; margin: 0 }
}
