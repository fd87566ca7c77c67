@import "stet/look";

@palette { color: #1f5f8b; gray: warm; buttons: ink }

:root {
  --font-heading: Charter, "Bitstream Charter", "Iowan Old Style", Cambria, "DejaVu Serif", serif;
  --radius: 7px;
  --tape: #f7c928;
  --tape-ink: #2a2208;
  --paper: #f7f3ea;
  --ink: #3d352a;
  --faint: #b5aa98;
  --masonry: #ebe5d9;
  --hardwood: #7a4519;
  --kept: #17754a;
  --broken: #c2271d;
}

@media screen and (prefers-color-scheme: dark) {
  :root {
    --paper: #171512;
    --ink: #d9d0c1;
    --faint: #665d50;
    --masonry: #302b24;
    --hardwood: #b5732f;
    --kept: #5fd39a;
    --broken: #ff8275;
  }
}

body { background: var(--paper); }

/* A strip of measuring tape, with three lengths of mark. */
.tape-edge {
  height: 20px;
  background:
    linear-gradient(90deg, var(--tape-ink) 1px, transparent 0) 0 0 / 64px 15px repeat-x,
    linear-gradient(90deg, var(--tape-ink) 1px, transparent 0) 0 0 / 32px 10px repeat-x,
    linear-gradient(90deg, var(--tape-ink) 1px, transparent 0) 0 0 / 8px 6px repeat-x,
    var(--tape);
}

.page {
  display: grid;
  grid-template-columns: minmax(0, 1fr);
  gap: 1.25rem 2rem;
  align-items: start;
  max-width: 88rem;
  margin-inline: auto;
  padding: 1.25rem clamp(0.75rem, 2.5vw, 2rem) 3rem;
}

@media screen and (min-width: 900px) {
  .page { grid-template-columns: 22rem minmax(0, 1fr); }
}

.masthead {
  display: flex;
  flex-wrap: wrap;
  grid-column: 1 / -1;
  gap: 0.75rem;
  align-items: center;
  justify-content: space-between;
}

h1 { font-size: 1.9rem; font-weight: 700; }
h2 { font: 700 1.3rem/1.5 var(--font-heading); }
main, main section { display: grid; grid-template-columns: minmax(0, 1fr); gap: 0.85rem; }
main { gap: 2rem; }
.unbroken, .cutting td { white-space: nowrap; }
.footnote { font-size: 0.85rem; }
.mistakes { padding: 2rem; border: 1px dashed var(--input); border-radius: 12px; }
.chosen h3 { margin-bottom: -0.5rem; font: 700 1.02rem var(--font-heading); break-after: avoid; }
.chosen header { min-height: 2.25rem; }
.slider { display: grid; grid-template-columns: 5.5rem 1fr 5rem; gap: 1rem; align-items: center; }
.slider input { width: 100%; }
.slider output { font-weight: 700; text-align: end; white-space: nowrap; }
.verdict { display: inline-flex; gap: 0.35rem; align-items: center; vertical-align: top; }
.ledger { margin-inline: 0; padding: 0; border: 1px solid var(--border); border-radius: 12px; }
.ledger :is(th, td) { height: auto; padding: 0.45rem 1rem; }
td.along-edge { background: color-mix(in srgb, var(--tape) 22%, transparent); font-weight: 700; }

@media screen and (max-width: 640px) {
  .ledger :is(th, td) { padding: 0.45rem 0.3rem; font-size: 0.8rem; }
  .ledger th, .ledger th * { white-space: normal; }
}

.instructions {
  display: grid;
  grid-template-columns: repeat(auto-fit, minmax(min(20rem, 100%), 1fr));
  gap: 0.6rem 3rem;
  margin: 0;
  padding-inline-start: 1.5rem;

  li { margin: 0; }
  li::marker { color: var(--primary-text); font-weight: 700; }
  b { white-space: nowrap; }
}

/* The drawings. Their sizes are in the units of a picture that's 960 wide. */
.sheet {
  container-type: inline-size;
  overflow: hidden;
  border: 1px solid var(--border);
  border-radius: 12px;
}

.drawing {
  --signal: var(--kept);
  display: block;
  width: 100cqw;
  overflow: hidden;
  background: var(--card);
  font-size: 16px;

  svg { display: block; width: 100%; }
  text { fill: var(--ink); text-anchor: middle; }
  line { stroke: var(--ink); }
  pattern rect { fill: var(--masonry); }
  pattern line { stroke: var(--faint); }
  .broken { --signal: var(--broken); }
  .structure { fill: url(#hatching); stroke: var(--ink); }
  .stringer { fill: #edcb94; stroke: #8a5d25; stroke-linejoin: round; }
  .tread, .flooring { fill: var(--hardwood); }
  .riser { fill: #b98545; }
  .step-number { fill: #6b4516; font-size: 11px; }
  .waste, .platform { fill: var(--masonry); stroke: var(--faint); }
  .tape { fill: var(--tape); }
  .reading, .caption { font-size: 16px; text-anchor: start; }
  .caption { font-weight: 700; }
  .person { fill: var(--faint); opacity: 0.75; }
  .clear-space polygon { fill: var(--signal); opacity: 0.07; }
  .clear-space polyline { fill: none; stroke: var(--signal); stroke-dasharray: 6 5; opacity: 0.7; }
  .headroom line { stroke: var(--signal); stroke-width: 2.5; }
  .headroom :is(circle, text) { fill: var(--signal); font-size: 1.15em; font-weight: 700; }
  .room-end line { stroke-dasharray: 3 4; }
  .room-end text { font-size: 13px; text-anchor: start; }
  .room-end.broken line { stroke: var(--signal); stroke-width: 3; stroke-dasharray: none; }
  .room-end.broken text { fill: var(--signal); font-size: min(1em, 20px); text-anchor: middle; }
  .step rect { fill: #edcb94; stroke: #8a5d25; }
  .step.level rect { fill: #d9a95f; }
  .step-label { fill: #4a2f0c; stroke: #edcb94; stroke-width: 0.2em; paint-order: stroke; dominant-baseline: central; }
  .space .room-end:not(.broken) line { stroke-width: 2.5; }
  .opening rect { fill: none; stroke-width: 2; stroke-dasharray: 14 7; }
  .opening :is(rect, line) { stroke: var(--primary-text); }
  .opening text { fill: var(--primary-text); }
  :is(.dimension, .headroom, .room-end) text, .way-up { stroke: var(--card); stroke-width: 4; stroke-linejoin: round; paint-order: stroke; }
}

/* This keeps the zoom buttons off the drawing. */
@media screen {
  .drawing { padding-bottom: 3rem; }
}

@container (max-width: 560px) {
  .drawing { font-size: 26px; }
  .plan-view { font-size: 32px; }
  .drawing .lower-end { width: 200%; max-width: none; font-size: 19px; }
}

@media print {
  .job-form, .options, .screen-only, .tape-edge, .sheet button { display: none !important; }
  :root { font-size: 12px; }
  body { background: none; }
  .page, main, main section { display: block; padding: 0; }
  main > *, main section > * + * { margin-top: 1rem; }
  .sheet, .checks, .deck { break-inside: avoid; }
  .cutting { break-before: page; }
  .sheet + .alert { break-before: avoid; }

  /* A drawing that's zoomed in on the screen would otherwise lose its figures on paper. */
  .sheet .zoomable-picture { translate: none !important; scale: none !important; transition: none; }
}
