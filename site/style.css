@import "stet/look";

@palette { color: #2c6662; gray: warm }

:root {
  --font-heading: "Iowan Old Style", "Palatino Linotype", Georgia, "Liberation Serif", serif;
  --radius: 10px;
  --wall: light-dark(#f3ebdd, #1f1b19);
  --paper: light-dark(#fffcf6, #2b2623);
  --rule: light-dark(#e6dbc8, #453d37);
  --rust: light-dark(#9a4514, #f0ab72);
}

html, body { background: var(--wall) }
h1, h2, h3, p { margin: 0 }
h2 { font-family: var(--font-heading); font-size: 1.3rem; letter-spacing: 0 }

.studio { max-width: 1320px; margin: auto; padding: 0 28px }
.studio > header { display: flex; flex-wrap: wrap; gap: 8px; align-items: center; justify-content: space-between; padding: 16px 0 }
.studio > header hgroup { display: flex; flex-wrap: wrap; gap: 0 16px; align-items: baseline }
.studio > header h1 { font-size: 1.9rem }
.studio > main { display: grid; grid-template-columns: clamp(400px, 100vh - 280px, min(46%, 640px)) minmax(0, 1fr); gap: 36px; align-items: start }
.studio > footer { padding: 24px 0; text-align: center; font-size: 0.85rem; color: var(--muted-foreground) }

/* The portrait */
.stage { position: sticky; top: 12px; display: grid; gap: 14px }
.framed { position: relative; background: var(--rule); box-shadow: 0 10px 24px -6px rgb(40 22 8 / 0.5) }
#frame { display: block; width: 100%; height: auto }
#portrait { position: absolute; inset: 5.5%; width: 89%; height: 89% }
.nameplate { position: absolute; bottom: 0.6%; left: 50%; translate: -50%; max-width: 86%; padding: 0 18px; overflow: hidden; border: 1px solid #7c5a1e; border-radius: 4px; background: linear-gradient(#fbeab4, #dcb862); color: #3a2708; font: 700 1rem/1.35 var(--font-heading); white-space: nowrap; text-overflow: ellipsis; box-shadow: 0 1px 4px rgb(0 0 0 / 0.5) }
.loupe, .key-guide p { position: absolute; top: 1%; right: 0; left: 0; width: fit-content; max-width: 96%; margin: auto; padding: 3px 12px; border-radius: 8px; background: rgb(30 22 18 / 0.9); color: #fff8ec; font-size: 0.85rem; text-align: center; pointer-events: none }
.key-guide { display: none; position: absolute; inset: 5.5%; pointer-events: none }
#portrait:focus-visible + .key-guide { display: block }
.mark { position: absolute; width: 16px; height: 16px; translate: -50% -50%; border: 2px solid #fff8ec; border-radius: 50%; box-shadow: 0 0 0 2px #1e1612 }
.tools { display: flex; flex-wrap: wrap; gap: 8px; justify-content: space-between }
.posing, .seed, .seed label { display: flex; gap: 6px; align-items: center }
.posing > .segmented, .seed button { background: var(--rule) }
.seed input { width: 4.4em; text-align: center }
.notice { display: flex; gap: 8px; align-items: center; justify-content: space-between }
.notice button { flex: none }
.placard { display: grid; gap: 4px; text-align: center }
.placard h2 { font-size: 1.5rem }
.placard code { background: none; color: var(--muted-foreground) }

.bench { padding: 10px 22px 22px; border: 1px solid var(--rule); border-radius: 16px; background: var(--paper) }
.bench [role=tabpanel] { padding: 12px 0 0 }

/* A radio button that's drawn as its label. */
.choice { position: relative; cursor: pointer; font-weight: 400; transition: background-color 0.15s, color 0.15s }
.choice input { position: absolute; inset: 0; width: 100%; height: 100%; margin: 0; opacity: 0; cursor: pointer }
.choice:hover { background: var(--rule) }
.choice:has(:checked) { background: var(--primary); color: var(--primary-foreground) }
.choice:has(:focus-visible) { outline: 2px solid var(--rust); outline-offset: 2px }

/* The genes */
.gene { display: grid; grid-template-columns: 1fr minmax(210px, 54%); gap: 8px; align-items: center; padding: 4px 0 }
.gene small { display: block; line-height: 1.25; color: var(--muted-foreground) }
.gene .hider, .markings .hider { display: flex; gap: 5px; align-items: center; color: var(--rust) }
.positions { display: flex; padding: 2px; border-radius: 11px; background: var(--wall) }
.positions .choice { flex: 1; display: flex; flex-direction: column; gap: 0; align-items: center; padding: 3px 0; border-radius: 9px; line-height: 1.15 }
.positions span { font-size: 0.75rem }
.masked .positions { background: repeating-linear-gradient(-45deg, var(--wall) 0 6px, var(--paper) 6px 12px) }
.masked .choice:has(:checked) { background: var(--muted-foreground); color: var(--paper) }
.hiding { display: grid; gap: 6px; margin-top: 10px; padding: 14px 16px; border-radius: 12px; background: var(--wall) }
.hiding strong { color: var(--rust) }

/* Working backward */
.heading { display: flex; flex-wrap: wrap; gap: 8px; align-items: center; justify-content: space-between }
.questions { display: grid; gap: 9px }
.question { display: grid; grid-template-columns: 7.2em 1fr; gap: 6px; align-items: start }
.question > strong { padding-top: 5px }
.question > strong label { font: inherit }
.chips { display: flex; flex-wrap: wrap; gap: 5px }
.chips .choice { display: flex; gap: 6px; align-items: center; padding: 4px 10px; border: 1px solid var(--rule); border-radius: 99px }
.swatch { width: 15px; height: 15px; border-radius: 50%; background: linear-gradient(120deg, var(--fur) 50%, var(--patch, var(--fur)) 50%); box-shadow: 0 0 0 1px rgb(150 140 130 / 0.7) }
.fur-black, .fur-black_and_orange { --fur: #2b2628 }
.fur-blue, .fur-blue_and_cream { --fur: #687182 }
.fur-chocolate, .fur-chocolate_and_orange { --fur: #623d2b }
.fur-lilac, .fur-lilac_and_cream { --fur: #a29094 }
.fur-orange { --fur: #dc8339 }
.fur-cream { --fur: #edc698 }
.fur-white { --fur: #faf6ee }
.fur-black_and_orange, .fur-chocolate_and_orange { --patch: #dc8339 }
.fur-blue_and_cream, .fur-lilac_and_cream { --patch: #edc698 }
.matches { padding-top: 14px; border-top: 1px solid var(--rule) }
.thumbnail { display: block; width: 100%; height: auto; border-radius: 9px; background: var(--rule) }
.recipes { display: grid; gap: 8px; margin: 0; padding: 0; list-style: none }
.recipes li { display: grid; grid-template-columns: 112px 1fr auto; gap: 14px; align-items: center; margin: 0; padding: 8px 14px 8px 8px; border: 1px solid var(--rule); border-radius: 14px }
.recipes .worn { border-color: var(--primary); box-shadow: 0 0 0 1px var(--primary) }
.recipes .worn button { background: var(--primary); color: var(--primary-foreground) }
.needs { display: flex; flex-wrap: wrap; gap: 4px; margin: 5px 0 }
.needs code { padding: 1px 6px; border-radius: 5px; background: var(--wall) }

/* The markings */
.painting #portrait { cursor: crosshair }
.streak { position: absolute; inset: 5.5%; width: 89%; height: 89%; stroke: #fff8ec; stroke-width: 6; stroke-linecap: round; filter: drop-shadow(0 0 1px #1e1612) drop-shadow(0 0 1px #1e1612); pointer-events: none }
#palette { scroll-margin-bottom: 12px }
.choice:has(:disabled) { border-style: dashed; background: none; color: var(--muted-foreground) }
.choice:has(:disabled), .choice :disabled { cursor: not-allowed }
#palette .swatch, .markings .swatch, .markings svg { flex: none }
.markings { display: grid; margin: 0; padding: 0; list-style: none }
.markings li { display: flex; gap: 8px; align-items: center; justify-content: space-between; margin: 0; padding: 5px 0; border-top: 1px solid var(--rule) }
.markings p, .markings span { display: flex; flex-wrap: wrap; gap: 0 6px; align-items: center }
.markings b { min-width: 7.2em }
.markings p small { color: var(--muted-foreground) }
.markings button { flex: none }

/* The relatives */
.cats { display: grid; grid-template-columns: repeat(4, minmax(0, 1fr)); gap: 12px; align-items: start }
.relative { display: block; height: auto; padding: 0; text-align: start; white-space: normal; line-height: 1.25 }
.relative b { display: block; margin-top: 6px }
.relative b::first-letter { text-transform: uppercase }
.relative span { font-size: 0.8rem; color: var(--muted-foreground) }
.relative[aria-pressed=true], .relative:hover { background: none }
.relative:hover .thumbnail { filter: brightness(1.08) }
.relative[aria-pressed=true] .thumbnail { outline: 3px solid var(--rust); outline-offset: 2px }
.aside { grid-column: span 2; display: grid; gap: 8px; justify-items: start; padding: 14px 16px; border-radius: 12px; background: var(--wall) }
.aside button { background: var(--rule) }
.placard small { font-weight: 600; color: var(--rust) }

/* The finishing touches */
.caption { padding: 28px 16px; font-family: var(--font-heading); font-size: 1.15rem; text-align: center; overflow-wrap: anywhere }
.caption h2 { font-size: 1.9rem }

/* High contrast takes away backgrounds, which are all that a chosen option or a swatch has. */
@media (forced-colors: active) {
  .positions .choice:has(:checked) { border: 3px solid Highlight }
  .chips .choice:has(:checked) { forced-color-adjust: none; border-color: Highlight; outline-color: CanvasText; background: Highlight; color: HighlightText }
  .swatch { forced-color-adjust: none }
}

/* On a phone, the portrait stays in sight while the controls scroll under it. */
@media (max-width: 880px) {
  .studio { padding: 0 12px }
  .studio > main { display: flex; flex-direction: column; gap: 14px; align-items: stretch }
  .stage { display: contents }
  .easel { position: sticky; top: 0; z-index: 2; margin: 0 -12px; padding: 8px 0; background: var(--wall) }
  .framed { width: min(92vw, 38vh); margin: auto }
  .bench { padding: 6px 12px 14px }
  .bench [role=tablist] { flex-wrap: wrap; gap: 0 6px; justify-content: space-between; max-width: 26rem }
  .question { grid-template-columns: 1fr }
  .markings b { min-width: 0 }
  .recipes li { grid-template-columns: 84px 1fr; gap: 8px 12px; padding: 8px }
  .recipes button { grid-column: 1 / -1 }
  .cats { grid-template-columns: repeat(auto-fill, minmax(120px, 1fr)) }
  html { scroll-padding-top: 42vh }
}

@media (max-width: 420px) {
  .bench [role=tab] { font-size: 0.8rem }
}
