@import "stet/look";
@palette { color: #f2b632; gray: cool }

:root { --font-size: 14px; --font-heading: Georgia, "Times New Roman", serif; }
body { margin: 0; }

.booth { display: grid; grid-template-columns: minmax(0, 1fr) min(24rem, 50%); height: 100dvh; background: #101b22; }

.stage { position: relative; min-height: 0; }
.stage canvas { position: absolute; inset: 0; width: 100%; height: 100%; touch-action: none; cursor: crosshair; outline-offset: -3px; }
.stage [role=alert] { position: absolute; inset: 45% 0 auto; text-align: center; }

.panel { display: flex; flex-direction: column; gap: 1.1rem; padding: 1.1rem 1.25rem; overflow-y: auto; box-shadow: 0 0 2rem #000a; z-index: 1; }
.panel section { display: grid; gap: 0.6rem; }
.panel header { display: grid; grid-template-columns: 1fr auto; align-items: center; }
.panel header > p { grid-column: span 2; }
.panel dialog dl { margin: 1rem 0; }
.panel h1 { margin: 0; font-size: 1.6rem; font-weight: normal; font-style: italic; color: #ffe9b8; }
.panel h2, .counts h2 { margin: 0; font: 600 0.72rem var(--font-sans); letter-spacing: 0.12em; text-transform: uppercase; color: var(--muted-foreground); }
.panel p { margin: 0; }
.panel .attendant { gap: 0.3rem; padding: 0.6rem 0.8rem; border-radius: var(--radius); background: #ffffff0d; }
#remark { min-height: 2lh; font: italic 1.05rem/1.3 var(--font-heading); color: #ffe9b8; }

.pair { display: grid; grid-template-columns: 1fr 1fr; gap: 0.6rem; }
.card-buttons { display: flex; flex-wrap: wrap; gap: 0.35rem; }
.card-buttons button { flex: auto; padding-inline: 0.35rem; }
.segmented { display: flex; width: auto; }
.segmented button { flex: 1; }

.dot { display: block; flex: none; width: 0.7rem; aspect-ratio: 1; border-radius: 50%; box-shadow: 0 0 0 1px #fff3; }
.pots { display: flex; justify-content: space-between; }
.pots button { width: 3.1rem; padding: 0.3rem; border-radius: 50%; }
.pots button[aria-pressed=true] { box-shadow: inset 0 0 0 2px #ffe9b8; }
.pots .dot { width: 100%; background-image: radial-gradient(circle at 34% 28%, #fffc 0 5%, #fff2 14%, #0000 50%, #0004); }

.motor { display: grid; grid-template-columns: 1fr auto; gap: 1rem; }
.motor .stack { --gap: 0.5rem; justify-content: space-between; }
.motor input { width: 100%; margin: 0; }
.shift { display: grid; justify-items: center; gap: 0.2rem; width: 6.2rem; color: var(--muted-foreground); white-space: nowrap; }
.pad { position: relative; width: 5.2rem; aspect-ratio: 1; border-radius: 50%; cursor: grab; touch-action: none; background: #ffffff12; box-shadow: inset 0 0 0 1px #fff3; }
.pad span { position: absolute; width: 40%; aspect-ratio: 1; translate: -50% -50%; border-radius: 50%; background: #f6f1e6; }
.pad::after { content: ""; position: absolute; inset: 46%; border-radius: 50%; background: #c22; }

.counts table { width: 100%; font-size: 0.78rem; font-variant-numeric: tabular-nums; }
.counts th, .counts td { height: auto; padding: 0.3rem 0 0.3rem 0.3rem; background: none; box-shadow: none; white-space: nowrap; }
.counts th::before, .counts th::after { display: none; }
.counts tr > :first-child { width: 2.2rem; padding-left: 1px; }
.counts tr > :not(:first-child) { width: 22%; }
.counts .empty { padding: 0.8rem 0; }
.counts .empty * { font: inherit; color: var(--muted-foreground); }
.counts .empty svg { display: none; }

/* The album is a book with the bowl's red enamel down its spine, and the counter's blue for pages. */
dialog.album {
  width: min(68rem, 100vw - 2rem); max-width: none; height: min(46rem, 100dvh - 2rem); max-height: none; padding: 0; overflow-y: auto;
  border: 0; border-left: 0.7rem solid #b3242b; border-radius: 0.3rem 0.9rem 0.9rem 0.3rem; scroll-padding-top: 5rem;
  background: linear-gradient(90deg, #0007, #0000 1.6rem), radial-gradient(circle at 25% 0, #2b5160, #172f3a 75%);
  --muted-foreground: #b4c6cd;
}
.album > * { margin: 0; }
.album > header { position: sticky; top: 0; z-index: 1; display: flex; flex-wrap: wrap; align-items: center; gap: 0.4rem 0.7rem; padding: 0.8rem 1.5rem; background: #101b22; }
.album > header h2 { margin: 0; font: italic 1.6rem var(--font-heading); color: #ffe9b8; }
.album > header > :nth-child(2) { margin: 0 auto 0 0; }
.album > section { display: grid; gap: 1rem; padding: 1.25rem 1.5rem; }
.album > section + section { border-top: 1px solid #fff2; }
.album h3, .album strong { margin: 0; font: italic 1.05rem var(--font-heading); color: #ffe9b8; }
.album small { color: var(--muted-foreground); }
.album p { margin: 0; }
.album .name { max-width: 100%; font-weight: 600; white-space: pre-wrap; overflow-wrap: anywhere; overflow: clip; }
.album :is(header, figcaption) .name { flex-basis: 100%; }
.album canvas { display: block; width: 100%; border-radius: 50%; box-shadow: 0.15rem 0.3rem 0.7rem #000a; }

.tiles { display: grid; grid-template-columns: repeat(auto-fill, minmax(8.5rem, 1fr)); gap: 1.4rem; margin: 0; padding: 0; list-style: none; }
.tiles li { display: flex; flex-direction: column; align-items: center; gap: 0.2rem; margin: 0; text-align: center; }
.tiles li > :first-child { width: 100%; aspect-ratio: 1; margin-bottom: 0.4rem; padding: 0; border-radius: 50%; }
.tiles label { margin-top: auto; }
.tiles .blank { display: grid; place-items: center; border: 2px dashed #fff4; color: var(--muted-foreground); }

.album .large { grid-template-columns: minmax(0, min(37rem, 100dvh - 9.5rem)) minmax(21rem, 1fr); align-items: center; gap: 2rem; }
.album .both { grid-template-columns: repeat(2, minmax(0, 1fr)); align-items: start; gap: 0.8rem 2rem; }
.album figure { justify-self: center; width: min(100%, max(100dvh - 25rem, 12rem)); margin: 0; }
.album figcaption { display: flex; flex-wrap: wrap; justify-content: center; align-items: baseline; gap: 0 0.7rem; margin-top: 0.5rem; text-align: center; }
.album .details { display: grid; gap: 0.8rem; }
.naming { display: grid; grid-template-columns: minmax(0, 1fr) auto; gap: 0.4rem 0.6rem; }
.naming .row { grid-column: span 2; }
.album .counts { display: grid; gap: 0.3rem; padding: 0.8rem; border-radius: var(--radius); background: #101b22; }

@media (max-width: 46rem) {
  dialog.album { width: 100vw; height: 100dvh; margin: 0; border-left-width: 0.3rem; border-radius: 0; }
  .album > header, .album > section { padding-inline: 0.7rem; }
  .album .large { grid-template-columns: minmax(0, 1fr); gap: 1rem; }
  .album .both { column-gap: 0.6rem; }
  .album .both .counts { grid-column: span 2; }
}

/* Notices go over the counter, so that they don't hide the table. */
.toasts { --toasts-inset: auto auto 1rem 1rem; }

/* A high-contrast theme takes away backgrounds and shadows, which are all that these are drawn by. */
@media (forced-colors: active) {
  .dot, .pots button, .pad { forced-color-adjust: none; }
  .dot { box-shadow: 0 0 0 1px CanvasText; }
  .pots button { background: none; border: 0; outline-color: CanvasText; }
  .pots button[aria-pressed=true] { box-shadow: inset 0 0 0 2px Highlight; }
  .pad { background: none; box-shadow: inset 0 0 0 2px CanvasText; outline-color: CanvasText; }
  .pad span { background: CanvasText; }
  dialog.album { background: Canvas; outline: 1px solid; }
}

/* A laptop's window has just room for the whole panel, with all six colors in the table. */
@media (max-height: 54rem) and (min-aspect-ratio: 1) {
  .panel { gap: 0.5rem; padding-block: 0.6rem; }
  .panel section { gap: 0.35rem; }
  .panel .attendant { gap: 0.15rem; padding-block: 0.4rem; }
  .pots button { width: 2.6rem; }
  .counts th, .counts td { padding-block: 0.05rem; }
}

/* A tall window has the turntable on top, where it stays while the controls scroll. */
@media (max-aspect-ratio: 1) {
  .booth { grid-template: minmax(0, min(100vw, 62dvh)) minmax(0, 1fr) / minmax(0, 1fr); }
  .card-buttons button { flex-basis: 40%; }
}
