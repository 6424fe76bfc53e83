@import "stet/look";

@palette { color: #e0457b }

:root {
  color-scheme: dark;
  --radius: 14px;
  --font-heading: "Iowan Old Style", "Palatino Linotype", Palatino, Georgia, serif;
  --cream: #fff4e4;
  --soft: #d9bccd;
  --gold: #f3cd7f;
  --pane: rgb(255 235 245 / 0.07);
  --line: rgb(255 235 245 / 0.16);
  --popover: light-dark(white, #31172d);
  --card: light-dark(white, #31172d);
  --accent: light-dark(white, #43203d);
  --secondary: light-dark(white, #43203d);
  --muted: light-dark(white, #43203d);
  --border: light-dark(white, #5a3a53);
  background: #24101f;
}

body {
  min-height: 100dvh;
  color: var(--cream);
  background: radial-gradient(ellipse 62% 78% at 36% 48%, #683159, #3a1a35 58%, #24101f);
}

h1, h2, h3, p, dl, ol { margin: 0 }
h1, h2 { font-family: var(--font-heading); font-weight: 600; letter-spacing: 0 }

/* The frame */

.page { max-width: 1280px; margin: 0 auto; padding: 0 24px }
.page > header { display: flex; align-items: center; gap: 4px; height: 68px }
h1 { margin: 0 auto 0 0; font-size: 1.6rem; white-space: nowrap }
[role=tablist] { margin-right: 12px; border: 0; box-shadow: none }
[role=tab], header button.ghost { color: var(--soft) }
[role=tab][aria-selected=true] { color: var(--cream) }
h1 em { color: #ff86ad }

main {
  display: grid;
  grid-template-columns: minmax(0, 1fr) 370px;
  grid-template-rows: max(26dvh - 90px, 76px) repeat(3, auto) 1fr;
  gap: 18px 36px;
  min-height: calc(100dvh - 84px);
}

main > * { grid-column: 2 }
.stage { grid-area: 1 / 1 / -1 / 2; place-self: start center; width: min(100%, max(105dvh - 92px, 420px)) }
.stage canvas { touch-action: manipulation; user-select: none; -webkit-tap-highlight-color: transparent }
.stage.over-tile { cursor: pointer }
canvas { display: block; width: 100%; aspect-ratio: 800 / 760 }

.clue { align-self: end }
.clue p, .score dt {
  color: var(--soft);
  font-size: 0.75rem;
  letter-spacing: 0.09em;
  text-transform: uppercase;
}
.clue h2 { font-size: 2.3rem; font-style: italic; line-height: 1.15 }

/* The controls */

.score { display: flex; padding: 10px 0; border-block: 1px solid var(--line); text-align: center }
.score div { flex: 1 }
.score dd { margin: 0; font: 600 1.9rem / 1.2 var(--font-heading); font-variant-numeric: lining-nums }

.word-form { display: grid; grid-template-columns: minmax(0, 1fr) auto auto; gap: 8px }
.word-form input {
  height: 54px;
  padding: 0 16px;
  border: 3px solid var(--glaze);
  outline-color: var(--glaze);
  background: var(--cream);
  color: #4a231d;
  font-size: 1.4rem;
  font-weight: 700;
  letter-spacing: 0.1em;
  text-transform: uppercase;
}
.word-form input::placeholder {
  color: #86645c;
  font-size: 1rem;
  font-weight: 400;
  letter-spacing: 0;
  text-transform: none;
}
.word-form .erase { width: 48px; height: 54px; padding: 0; font-size: 1.2rem }
.word-form .pour { height: 54px; padding: 0 20px; font-size: 1.1rem; font-weight: 700 }
.word-form p { grid-column: 1 / -1; min-height: 3em; color: var(--soft) }
.word-form.ready p { color: #b9f0bd }
.word-form.problem p { color: #ffb9a3 }

main button:not(.primary) { border: 1px solid var(--line); background: var(--pane); color: var(--cream) }
main button:not(.primary, .ready .pour):enabled:hover { background: var(--line) }

main .word-form.ready .pour, .pours li {
  border-color: transparent;
  background: linear-gradient(rgb(255 255 255 / 0.2), rgb(0 0 0 / 0.14) 50%), var(--glaze);
  color: white;
  text-shadow: 0 1px 2px rgb(0 0 0 / 0.55);
}

.tools { display: flex; flex-wrap: wrap; column-gap: 8px }
.tools button { flex: 1; height: 42px }
.tools .best { flex-basis: 100%; margin-top: 8px }

.hint { width: 100%; color: var(--soft) }
.hint:has(b) { margin-top: 14px }
.hint b { margin-left: 4px; color: var(--gold); font-size: 1.2rem; letter-spacing: 0.25em; line-height: 1 }

.pours { display: flex; flex-wrap: wrap; align-content: start; gap: 8px; padding: 0; list-style: none }
.pours li { margin: 0; padding: 5px 14px; border-radius: 99px }
.pours b { letter-spacing: 0.06em; text-transform: uppercase }
.pours small { color: inherit }

.introduction { color: var(--soft); font-size: 1rem; line-height: 1.55 }
.introduction b { color: var(--cream) }

/* Dialogs and menus */

dialog { background: var(--popover); color: var(--cream) }
dialog button:not(.primary, .danger), header button[aria-expanded=true] { background: var(--accent) }
dialog h2 { font-size: 1.6rem }

dialog.help { display: grid; grid-template-columns: 2fr 3fr; gap: 12px 24px; width: 800px; max-width: calc(100vw - 24px) }
.help h2 { grid-column: 1 / -1; outline: none }
.help figure { grid-row: span 2; align-self: center; margin: 0 }
.help figcaption { color: var(--soft); text-align: center }
.help ul { display: grid; gap: 10px; margin: 0; padding: 0; color: var(--soft); list-style: none }
.help li b { color: var(--cream) }
.help button { justify-self: end }

dialog.shelf { width: 800px; max-width: calc(100vw - 24px) }
.shelf ul { display: grid; grid-template-columns: repeat(auto-fill, minmax(140px, 1fr)); gap: 16px 8px; margin: 12px 0; padding: 0; outline: none; list-style: none }
.shelf li { display: grid; grid-template-rows: 1fr 44px; gap: 8px; margin: 0 }
.shelf a { display: grid; padding: 8px; border-radius: 14px; color: var(--cream); text-align: center; text-decoration: none }
.shelf a:hover { background: var(--pane) }
.shelf small { color: var(--gold) }
/* Remove is as tall as a fingertip, but narrow, and clear of the cakes above and below it. */
.shelf li button { justify-self: center; height: 100% }
.shelf .kept { place-self: center; color: var(--soft); font-size: 0.8rem }

/* A finished cake */

.verdict { display: grid; gap: 6px; padding: 18px; border-radius: 18px; outline: none; background: var(--pane); text-align: center }
.verdict h3 { font: 600 1.7rem / 1.2 var(--font-heading) }
.verdict .row { justify-content: center; margin: 8px 0 4px }
.verdict .row button { height: 40px }
.verdict .summary, .verdict summary { color: var(--soft) }
.verdict details { border: 0 }
.verdict .pours { justify-content: center; margin-top: 8px }
.stars { color: var(--gold); font-size: 2rem; letter-spacing: 0.08em; line-height: 1 }

@media (prefers-reduced-motion: no-preference) {
  .pours li, .verdict { animation: arrive 0.45s ease-out }
}

@keyframes arrive { from { opacity: 0; scale: 0.85 } }

@media (max-width: 820px) {
  body { background: radial-gradient(ellipse 110% 46% at 50% 34%, #683159, #3a1a35 58%, #24101f) }
  .page { padding: 0 12px 24px; overflow-x: clip }
  .page > header { flex-wrap: wrap; row-gap: 0; height: auto; padding: 6px 0 10px }
  [role=tablist] { order: 1; justify-content: center; width: 100%; margin: 0 }
  h1 { font-size: 1.2rem }
  main { display: flex; flex-direction: column; gap: 10px; max-width: 540px; margin: 0 auto }
  /* The plate runs off the sides, so that the tiles are large enough to tap. */
  .stage { align-self: center; width: min(110vw, 100% + 64px); margin-top: -10px }
  .clue { align-self: center; text-align: center }
  .clue h2 { font-size: 1.6rem }
  .hint:has(b) { margin-top: 8px }
  .score { order: 1 }
  .pours, .introduction { order: 2 }
  dialog.help { grid-template-columns: 1fr }
  .help canvas { width: 230px; margin: 0 auto }
}

/* A phone held sideways has the controls beside the cake, which stays in view as they scroll. */
@media (min-width: 560px) and (max-height: 500px) {
  body { background: radial-gradient(ellipse 50% 90dvh at 27% 55dvh, #683159, #3a1a35 58%, #24101f) }
  .page { padding: 0 12px 12px }
  .page > header { position: relative; z-index: 1; flex-wrap: nowrap; height: 44px; padding: 0 }
  [role=tablist] { order: 0; width: auto; margin: 0 12px 0 0 }
  h1 { font-size: 1.2rem }
  main {
    display: grid;
    grid-template-columns: minmax(0, 1fr) 350px;
    grid-template-rows: repeat(4, auto) 1fr;
    gap: 6px 12px;
    max-width: none;
  }
  /* The empty top of the picture goes behind the header, and the stand runs off the bottom. */
  .stage { position: sticky; top: -20px; align-self: start; width: min(100%, 120dvh); margin-top: -30px }
  .clue { display: flex; align-items: baseline; gap: 10px; text-align: start }
  .clue h2 { font-size: 1.3rem }
  .word-form input, .word-form .erase, .word-form .pour { height: 44px }
  .score { order: 1 }
  .pours, .introduction { order: 2 }
}
