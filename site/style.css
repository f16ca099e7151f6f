@import "stet/look";
@palette { color: #d9a441; gray: cool }

:root { --font-size: 14px; --font-heading: "Iowan Old Style", Palatino, Georgia, serif }

/* The tray takes whatever room the two panels leave. */
main {
  display: grid;
  grid-template: "title stage watching" auto "making stage watching" minmax(0, 1fr) / 21rem minmax(0, 1fr) 17.5rem;
  height: 100dvh;
  background: var(--sidebar);
}

.stage { grid-area: stage; position: relative; container-type: size; overflow: hidden; background: #1b1d24 }
.touchable, .stage canvas { position: absolute; inset: 0; width: 100%; height: 100% }
.touchable { touch-action: none; user-select: none }
.touchable.placing { cursor: crosshair }

/* This is the square that framing.stet fits the tray in. */
.square { position: absolute; inset: 0; width: 100cqmin; height: 100cqmin; margin: auto; pointer-events: none }
.hub, .knob { position: absolute; translate: -50% -50%; pointer-events: auto; color: inherit; cursor: grab }
.hub { z-index: 1; min-height: 0; padding: 0 }
.knob { width: 1.75rem; height: 1.75rem; background: radial-gradient(circle, currentColor 4px, #10131c 5px 6.5px, transparent 7.5px) }

.hint {
  position: absolute;
  inset: auto 0.5rem 0.75rem;
  display: flex;
  align-items: center;
  gap: 0.75rem;
  width: fit-content;
  margin: auto;
  padding: 0.35rem 0.9rem;
  border-radius: var(--radius);
  background: #10131ce6;
}
.notice { position: absolute; inset: 45% auto auto 50%; translate: -50% }
.opening { width: fit-content; outline: none }
.opening p { display: flex; align-items: center; gap: 0.6rem; margin: 0 }
.help h2 { outline: none }

.panel { display: flex; flex-direction: column; gap: 1.25rem; padding: 1.1rem; overflow-y: auto }
hgroup { grid-area: title; padding: 1.1rem 1.1rem 0 }
.making { grid-area: making }
.watching { grid-area: watching }
.panel section { display: flex; flex-direction: column; gap: 0.6rem }
.panel header { display: flex; align-items: center; gap: 0.25rem }
h1 { font-size: 1.45rem; font-weight: 500 }
.panel h2 { margin-right: auto; font: 500 1.25rem var(--font-heading) }

.panel footer { display: grid; gap: 0.6rem; margin-top: auto }
.picker { display: flex; gap: 0.35rem }
.picker select { flex: 1; min-width: 0 }

.fill { display: flex; flex-wrap: nowrap; width: 100% }
.fill > * { flex: 1 }

.tally { display: flex; align-items: baseline; justify-content: space-between }
.tally strong { font: 500 1.45rem var(--font-heading); font-variant-numeric: lining-nums tabular-nums }

.turntable { display: flex; flex: 1; align-items: center; gap: 0.5rem; min-width: 0 }
.turntable .stack { --gap: 0 }
.sliders { display: grid; flex: 1; grid-template-columns: auto minmax(0, 1fr) 2.1rem; align-items: center; gap: 0.3rem 0.4rem }
.sliders span { font-size: 0.75rem; color: var(--muted-foreground) }
.sliders input { width: 100%; min-height: 0; height: 1.25rem; margin: 0; touch-action: pan-y }
.sliders input::-webkit-slider-container { pointer-events: none } /* It would jump to a finger, and swallow a tap. */
.sliders .number { text-align: end }

/* A turntable's letter has its color, both in the list and on the tray. */
.letter {
  display: grid;
  flex: none;
  place-items: center;
  width: 1.6rem;
  height: 1.6rem;
  border: 1.5px solid;
  border-radius: 50%;
  background: #10131cd0;
  font-size: 0.8rem;
  font-weight: 600;
}
.letter.twisting { box-shadow: 0 0 0 1.5px, 0 0 10px 1px }

.ornament { position: absolute; width: 11%; height: 11%; translate: -50% -50%; border-radius: 50%; pointer-events: auto }
.ornament.at-risk { outline: 2px dashed #ff7a70; outline-offset: 0.6cqmin }
#chosen-island { position: absolute; width: 1px; height: 1px }
#island-card { padding: 0.4rem 0.3rem 0.4rem 0.7rem; border-radius: var(--radius); background: var(--popover); box-shadow: 0 4px 20px #000a }
#island-card:has(.question) { outline: 2px solid #d9a441 }
.question { max-width: 15rem; padding: 0.2rem 0.4rem 0.3rem 0 }
.question p { margin: 0 0 0.5rem }
.shield { position: fixed; z-index: 2; width: 3rem; height: 3rem; translate: -50% -50% }
.advice { font-size: 0.85rem }
.islands { margin: 0 -0.5rem; padding: 0; list-style: none }
.islands li { margin: 0; padding: 0.2rem 0.25rem 0.2rem 0.5rem; border-radius: var(--radius) }
.islands li:hover { background: var(--muted) }
.island { display: flex; align-items: center }
.island > div { display: grid; flex: 1; min-width: 5rem; line-height: 1.25 }
.island strong { font: italic 500 1.05rem/1.25 var(--font-heading) }
.reason { margin: 0; font-size: 0.8rem }
.fate-kept strong { color: #ffce50 }
.fate-doomed strong { color: #ff7a70 }

.swatch { display: flex; gap: 0; height: 1.75rem; padding: 0; overflow: hidden; border-radius: var(--radius) }
.swatch span { flex: 1; height: 100% }
.swatch[aria-pressed="true"] { outline: 2px solid var(--foreground); outline-offset: 2px }

/* The album's entries are round plates, each in a brass rim like the tray's. */
.album { width: min(60rem, 100vw - 1rem); max-width: none; max-height: calc(100dvh - 1rem); padding: 0 1rem 1rem; overscroll-behavior: contain; scroll-padding-top: 4.5rem }
.album > header { position: sticky; top: 0; z-index: 1; display: flex; align-items: center; gap: 0.75rem; margin: 0; padding: 0.9rem 0 0.6rem 0.5rem; background: inherit }
.album h2 { margin: 0; font: 500 1.45rem var(--font-heading) }
.album > header button { margin-left: auto }
.entries { display: grid; grid-template-columns: repeat(auto-fill, minmax(clamp(7.5rem, 20vw, 12rem), 1fr)); gap: 0.5rem; margin: 0; padding: 0; list-style: none }
.entries li { position: relative; margin: 0 }
.face { display: grid; grid-template-columns: 100%; justify-items: center; gap: 0.1rem; width: 100%; padding: 0.9rem 0.75rem; border-radius: var(--radius); text-align: center }
.face strong { font: italic 500 1.1rem/1.25 var(--font-heading) }
button.face:is(:hover, :focus-visible) { background: var(--muted) }
button.face:is(:hover, :focus-visible) canvas { scale: 1.04; box-shadow: 0 0 0 3px #ffce50, 0 10px 22px 4px #000c }
.entries .remove { position: absolute; top: 0.15rem; right: 0.15rem; color: var(--muted-foreground) }
.removal { width: 19rem; text-align: center }
.removal h2 { font: 500 1.25rem var(--font-heading) }
.entries .hint { inset: 35% 0 auto; gap: 0.5rem }
@media (prefers-reduced-motion: no-preference) { .plate { transition: scale 0.15s, box-shadow 0.15s } }
.plate { display: grid; place-items: center; width: 100%; max-width: 12rem; height: auto; aspect-ratio: 1; margin-bottom: 0.6rem; border-radius: 50%; background: #10131c; box-shadow: 0 0 0 3px #b98a35, 0 6px 16px 3px #000a }

/* In a short window the picture goes beside its name, so that the whole question fits. */
@media (max-height: 520px) {
  .removal .face { grid-template-columns: 4rem 1fr; column-gap: 0.75rem; padding: 0 }
  .removal .plate { grid-row: span 2; margin: 0 }
}

/* In a narrower window, the panels share one column beside the tray, which stays in view. */
@media (max-width: 1200px) {
  main { grid-template: "stage title" auto "stage watching" auto "stage making" 1fr / minmax(0, 1fr) 21rem; height: auto; min-height: 100dvh }
  .stage { position: sticky; top: 0; z-index: 1; height: 100dvh }

  /* The list has a fixed height, so that the controls below it don't move as islands come and go. */
  .islands { height: 9.75rem; overflow-y: auto }
  .advice { min-height: 3em }
}

@media (max-width: 1200px) and (orientation: portrait) {
  main { grid-template: "stage" auto "title" auto "watching" auto "making" 1fr / minmax(0, 1fr) }
  .stage { height: min(100vw, 62dvh) }
}
