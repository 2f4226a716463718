@import "stet/look";

@palette { color: #ffab1f; gray: cool }

:root {
  color-scheme: dark;
  --pink: #ff5cc8;
  --blue: #41ccff;
  --amber: #ffc35c;
  --alarm: #ff8d75;
  --night: #0a0816;
  --panel: #0e0c22f7;
  --edge: #352f5a;
  --ink: #f3eefe;
  --faint: #aaa2c8;
  --radius: 10px;
  --font-heading: Futura, "Avenir Next", "Century Gothic", "Trebuchet MS", sans-serif;
}

body { background: var(--night); color: var(--ink) }

.pink { --side: var(--pink) }
.blue { --side: var(--blue) }

.motel {
  display: grid;
  grid-template: auto minmax(0, 1fr) auto / minmax(0, 1fr);
  height: 100dvh;
  min-height: 40rem;
  background: var(--night);
}

.motel > header {
  display: flex;
  align-items: center;
  justify-content: space-between;
  gap: 0.25rem 1rem;
  min-height: 3.25rem;
  padding: 0.4rem 1.25rem;
  background: #07061a;
}

h1 {
  margin: 0;
  font-size: 1.25rem;
  font-style: italic;
  letter-spacing: 0.03em;
  color: #ffe3f6;
  text-shadow: 0 0 4px var(--pink), 0 0 16px var(--pink);
}

h1 span { color: #e0f8ff; text-shadow: 0 0 4px var(--blue), 0 0 16px var(--blue) }

.toolbar { display: flex; gap: 0.15rem }
.toolbar button[aria-pressed]:not(:hover) { background: none }
.toasts { --toasts-inset: 3.5rem 1rem auto auto }

/* The scorecard's cells are drawn by extra/data_table, so its own sheet can't reach them. */
.games :is(thead, tr, th, td) { background: none }
.games :is(th, td) { min-width: 0; padding-inline: 0.3rem; font-size: inherit; white-space: normal }
.games tbody tr:hover { background: #2b2750 }

/* The parking lot holds the scenery, the sign, and the panels that stand beside it. */
.lot {
  position: relative;
  isolation: isolate;
  display: grid;
  grid-template: minmax(0, 1fr) / minmax(0, 64rem) 24rem;
  justify-content: center;
  gap: 1rem;
  padding: 0 1.25rem;
}

.lot.playing { grid-template-columns: 14.5rem minmax(0, 68rem) 14.5rem }
.playing .neon-sign { grid-area: 1 / 2 }

.scenery {
  position: absolute;
  inset: 0;
  z-index: -1;
  width: 100%;
  height: 100%;
  object-fit: cover;
  object-position: bottom;
}

/* The canvases keep the picture's shape, so a pointer's place on one scales exactly. */
.neon-sign { position: relative; container-type: size }

.neon-sign canvas {
  position: absolute;
  inset: auto 0 0;
  width: min(100cqw, 100cqh * 9 / 7);
  aspect-ratio: 9 / 7;
  margin: auto;
}

#effects { pointer-events: none }
#sign { touch-action: manipulation; -webkit-tap-highlight-color: transparent }
#sign.aiming { cursor: pointer }

@media (max-width: 62rem) {
  .motel { height: auto; min-height: 100dvh; grid-template-rows: auto auto 1fr }
  .motel > header { padding-inline: 0.75rem }
  h1 { font-size: 0.95rem; line-height: 1.15; letter-spacing: 0 }
  h1 span { white-space: nowrap }
  .toolbar { gap: 0 }
  .toolbar button { padding-inline: 0.45rem }
  .tool-label { display: none }
  .games table { font-size: 0.8rem }
  .lot, .lot.playing { grid-template: auto auto / 1fr 1fr; gap: 0.5rem; padding: 0 0.5rem }
  .scenery, .neon-sign { height: min(76vw, 56dvh) }
  .neon-sign, .playing .neon-sign { grid-area: 1 / 1 / 2 / 3 }
}

/* A match's score fits within the header's usual height, so that nothing below it has to shrink. */
@media (max-width: 62rem), (height < 40rem) {
  .motel > header:has(.scoreboard) { padding-block: 1.125rem 0 }
  header:has(.scoreboard) h1 { font-size: 0.8rem }
}

/* The sign leaves 24rem for the header, the lists, the news and the tip, unless it would be tiny. */
@media (max-width: 62rem) and (orientation: portrait) {
  .playing :is(.scenery, .neon-sign) { height: min(76vw, 56dvh, max(100svh - 24rem, 16rem)) }
}

/* A contrast theme drops our colors, glows and gradients, so each sheet marks its states again. */
@media (forced-colors: active) {
  .toolbar button[aria-pressed="true"]:not(:hover) { background: Highlight }
  button[aria-pressed="true"] { outline-color: Highlight }
  button:disabled { opacity: 1 }
}
