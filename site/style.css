@import "stet/look";

@palette { color: #f0a23c; gray: warm }

:root {
  --font-heading: "Iowan Old Style", "Palatino Linotype", Palatino, Georgia, "Liberation Serif", serif;
  --font-size: 15px;
  --radius: 10px;
  --saffron: #f5ad42;
  --soot: #1a110c;
  --hairline: rgb(255 226 190 / 0.13);
}

html, body, main { background: var(--soot) }

/* The stage is as large as the window's height allows, with the controls beside it. */
main {
  display: grid;
  grid-template:
    "stage header" auto
    "stage side" 1fr
    / minmax(0, min((100dvh - 48px) * 1.2, 1100px)) 320px;
  gap: 14px 28px;
  justify-content: center;
  padding: 24px;
}

main > header { grid-area: header; display: grid; gap: 12px }
h1 { margin: 0; font-size: 2.5rem; line-height: 1; color: #fbe9c8 }
h1 em { font-weight: 400; color: var(--saffron) }
aside { grid-area: side; display: flex; flex-direction: column; gap: 16px }
aside > footer { display: flex; flex-wrap: wrap; justify-content: space-between; margin-top: auto }

.stage { grid-area: stage; position: sticky; top: 24px; align-self: start; container-type: inline-size }
.stage canvas {
  display: block;
  width: 100%;
  height: auto;
  border-radius: 18px;
  box-shadow: 0 0 0 1px var(--hairline);
  cursor: grab;
  touch-action: none;
  user-select: none;
  -webkit-tap-highlight-color: transparent;
}
.stage canvas:active { cursor: grabbing }

@media (prefers-reduced-motion: no-preference) {
  .jolted canvas { animation: jolt 0.3s ease-out }
  [data-step="swing"] canvas, [data-step="eat"] canvas { animation: arrive 0.5s ease-out }
}
@keyframes jolt { 0% { scale: 1.025 } 30% { scale: 0.99; rotate: 0.4deg } 60% { rotate: -0.2deg } }
@keyframes arrive { from { opacity: 0.2 } }

.advice {
  position: absolute;
  inset: auto 12px 16px;
  width: fit-content;
  margin: 0 auto;
  padding: 0.4em 1.1em;
  border-radius: 2em;
  background: rgb(22 12 6 / 0.82);
  color: #fbe9c8;
  font: italic 1.25rem/1.3 var(--font-heading);
  text-align: center;
  pointer-events: none;
  user-select: none;
}
.advice.silent { opacity: 0 }

/* The advice has to stay off the dough, so it goes by the picture's size and not the window's. */
@container (max-width: 560px) { .advice { bottom: 6px; font-size: 0.95rem } }

/* A bread can hang down to the coals, which begin 93% of the way down. In a small picture there's
   no room below that, so the advice is set on one line and hangs over the picture's edge. */
:is([data-step="swing"], [data-step="bake"]) .advice {
  @container (width > 280px) { inset: 93.5% 0 auto; padding-block: 0.2em }
  @container (280px < width <= 560px) { padding-inline: 0.7em; font-size: min(0.95rem, 4.4cqi) }
}
@container (max-width: 280px) { .advice { position: static; margin-top: 8px } }

.steps { display: flex; gap: 6px; margin: 0; padding: 0; list-style: none }
.steps li { flex: 1; margin: 0; padding-top: 5px; border-top: 3px solid var(--hairline); color: #a8937c; font-size: 0.85rem }
.steps [aria-current="step"] { border-color: var(--saffron); color: var(--saffron); font-weight: 600 }

.next { height: 46px; font-size: 1.05rem; font-weight: 600 }

/* Every scene's panel is as tall as the rest, so the button below it stays under the pointer. */
.panel { display: grid; gap: 12px; align-content: start; min-height: 256px }
.panel :is(h2, p) { margin: 0 }
.how { min-height: 3em; color: #d9c6ae }
.beside { display: flex; gap: 8px; align-items: center }
.beside > :first-child { flex: 1 }
.beside button { border-color: rgb(255 226 190 / 0.3); background: rgb(255 226 190 / 0.06) }
.beside button:hover { background: rgb(255 226 190 / 0.14) }
h2 { font: 600 1.5rem/1.2 var(--font-heading); font-variant-numeric: tabular-nums lining-nums }

/* A touch screen has larger text, which would make the swing's panel too tall. */
@media (pointer: coarse) { .panel { gap: 10px } }

/* The plate's three controls share a row, since a second would push the main button down. */
.serving { gap: 6px }
.serving label { gap: 8px; font-size: 0.875rem }
.serving button { flex: none; padding-inline: 8px }

.doneness { display: grid; grid-template-columns: repeat(3, 1fr); gap: 6px; margin: 0 }
.doneness div { padding: 8px 12px; border-radius: var(--radius); background: rgb(255 226 190 / 0.06) }
.doneness dd { margin: 0; font-size: 1.35rem; text-align: left }

.tools { display: grid; grid-template-columns: repeat(4, 1fr); gap: 6px }
.tools button {
  flex-direction: column;
  gap: 4px;
  height: auto;
  padding: 12px 0 8px;
  border-color: var(--hairline);
  background: rgb(255 226 190 / 0.04);
  font-size: 0.85rem;
}
.tools svg { width: 24px; height: 24px }
.tools button:hover { background: rgb(255 226 190 / 0.1) }
.tools button[aria-pressed="true"] {
  border-color: var(--saffron);
  background: rgb(245 173 66 / 0.14);
  color: var(--saffron);
}

.track { display: flex; height: 8px; overflow: hidden; border-radius: 4px; background: var(--hairline) }
.meter { display: grid; grid-template-columns: 5.6em 1fr 2.8em; gap: 8px; align-items: center }
.meter .track div { background: var(--saffron) }
.meter b, dd { font-weight: 600; font-variant-numeric: tabular-nums; text-align: right }
.figure { display: flex; justify-content: space-between; font-variant-numeric: tabular-nums }

/* Each band runs to the end of the scale, under the ones that follow it. */
.force { grid-template-columns: auto 1fr 1.9em }
.bands { position: relative; height: 26px }
.bands span { position: absolute; inset-block: 0; right: 0; padding-left: 7px; border-left: 2px solid var(--soot); background: #3a2a1f; color: #d9c6ae; font-size: 0.8rem; line-height: 26px }
.bands .band-soft { border: 0; border-radius: 6px }
.bands .band-clean { padding-left: 2%; background: #3d4a22 }
.bands :is(.band-clean, .band-hard) { border-radius: 0 6px 6px 0 }
.bands [aria-current="true"] { background: var(--saffron); color: var(--soot); font-weight: 600 }
.bands .band-clean[aria-current="true"] { background: #a9d15c }

/* The needle is in two halves, below the names and above them, so that it never covers a letter. */
.bands i, .bands i::before { position: absolute; width: 3px; height: 10px; border-radius: 2px; background: #fff; box-shadow: 0 0 0 1px var(--soot) }
.bands i { top: 22px; margin-left: -1px }
.bands i::before { content: ""; bottom: 28px }

.thickness { display: grid; gap: 12px; padding-top: 18px; border-top: 1px solid var(--hairline) }
.thickness dl { display: grid; grid-template-columns: 1fr auto; gap: 2px }
.thickness dt, .thickness dd { margin: 0 }
.thickness dt { font-size: inherit; color: #d9c6ae }
.thickness i { display: inline-block; width: 10px; height: 10px; margin-right: 8px; border-radius: 50% }

/* These match the map's colors in crust/color.stet. */
.gauge-thin { background: rgb(226 88 62) }
.gauge-right { background: rgb(244 200 96) }
.gauge-thick { background: rgb(104 156 206) }

dialog { width: min(40rem, 100vw - 32px); max-width: none; background: #261912 }
.breads { display: grid; gap: 10px; margin: 18px 0; padding: 0; list-style: none }
.breads li { display: flex; gap: 12px; align-items: center; margin: 0 }
.breads svg { flex: none; width: 22px; height: 22px; color: #a8937c }
.breads small { display: block; color: #d9c6ae }
.breads .baked :is(svg, b) { color: var(--saffron) }

@media (max-width: 860px) and (orientation: portrait), (max-width: 560px) {
  main { grid-template: "header" "stage" "side" / minmax(0, 1fr); padding: 14px }
  h1 { font-size: 1.9rem }
  .stage { position: relative; top: 0 }
}
