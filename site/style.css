@import "stet/look";

@palette { color: #0d7680 }

:root {
  --font-size: 14px;
  --spacing: 3.5px;
  --desk: light-dark(#eef2f3, #101618);
  --screen: light-dark(#fdfdfb, #182023);
  --ink: light-dark(#1d2629, #e6edee);
  --margin: light-dark(#0d8793, #45c4cf);
  --clear: light-dark(#1c7541, #6fd69a);
  --clash: light-dark(#d41f3c, #ff6b7f);
}

/* An item keeps its color through the rotations. None is red, which is kept for overlaps. */
.tint-0 { --tint: #5d6b7a }
.tint-1 { --tint: #b36b00 }
.tint-2 { --tint: #8a4fc7 }
.tint-3 { --tint: #45852b }
.tint-4 { --tint: #0d8793 }
.tint-5 { --tint: #3569cf }

#stage *, .thumbnail * { vector-effect: non-scaling-stroke }

/* The stroke keeps an overlap of a single pixel in sight. */
.overlap { fill: var(--clash); fill-opacity: 0.55; stroke: var(--clash); stroke-width: 2; pointer-events: none }

.app {
  display: grid;
  grid-template: "top top top" auto "setup main items" minmax(0, 1fr) / 16.5rem minmax(0, 1fr) 18rem;
  height: 100dvh;
}

.top {
  grid-area: top;
  display: flex;
  flex-wrap: wrap;
  align-items: center;
  justify-content: space-between;
  gap: 0.5rem 1rem;
  padding: 0.55rem 1rem;
  border-bottom: 1px solid var(--border);
}

.toolbar { display: flex; flex-wrap: wrap; align-items: center; gap: 0.15rem }

h1 { display: flex; align-items: center; gap: 0.5rem; margin: 0; font-size: 1.05rem }
h1 svg { width: 1.5rem; height: 1.5rem; color: var(--primary-text) }

main {
  grid-area: main;
  display: grid;
  grid-template-columns: minmax(0, 1fr);
  grid-auto-rows: max-content;
  gap: 0.6rem;
  padding: 0.8rem 1rem 1.5rem;
  overflow-y: auto;
  scrollbar-gutter: stable;
  background: var(--desk);
}

.details { padding: 0.2rem 1rem 0.6rem; border: 1px solid var(--border); border-radius: 10px; background: var(--background) }
.details [role="tabpanel"] { margin: 0; padding-top: 0.5rem }
.details :is(th, td) { padding-inline: 0.4rem; font-size: 0.8rem }
.occupant { display: inline-flex; align-items: center; gap: 0.35rem }

.panel { overflow-y: auto }
.panel.setup { grid-area: setup; border-right: 1px solid var(--border) }
.panel section { display: grid; grid-template-columns: minmax(0, 1fr); gap: 0.6rem; padding: 0.8rem 1rem }
.panel section + section { border-top: 1px solid var(--border) }
.panel h2 { display: flex; align-items: center; gap: 0.45rem; margin: 0; font-size: 0.9rem }
.panel h2 > svg { color: var(--primary-text) }
.panel h2 small { margin-left: auto; font-weight: 400 }
.panel label { min-width: 0; font-size: 0.8rem }
.panel .input input { width: 100%; min-width: 0; font-variant-numeric: tabular-nums }
.panel .input:has(:invalid) { border-color: var(--clash); outline-color: var(--clash) }
.panel p { margin: 0; font-size: 0.8rem }
.pair { display: grid; grid-template-columns: 1fr 1fr; align-items: end; gap: 0.6rem }
.pair.word-size { grid-template-columns: 2fr 3fr }
.word-size p { grid-column: 1 / -1 }

.panel.items { grid-area: items; display: flex; flex-direction: column; border-left: 1px solid var(--border); outline: none }

/* The rings scroll by themselves, so the inspector stays in sight and never covers the focus. */
.rings { flex: 1; min-height: 6rem; overflow-y: auto; scroll-padding-block: 2rem }
.inspector { border-top: 1px solid var(--border); box-shadow: 0 -8px 16px -12px #0006 }
#set-note { overflow-wrap: anywhere }

.chips { display: flex; flex-wrap: wrap; gap: 0.3rem }

.item-chip {
  display: flex;
  align-items: center;
  gap: 0.35rem;
  width: auto;
  max-width: 100%;
  padding: 0.2rem 0.6rem;
  border: 1px solid var(--border);
  border-radius: 1rem;
  font-size: 0.8rem;
  overflow-wrap: anywhere;
}

.item-chip[aria-pressed="true"] { border-color: var(--tint); box-shadow: 0 0 0 1px var(--tint) }
.swatch { flex: none; width: 0.7rem; height: 0.7rem; border: 2px solid var(--tint); background: var(--tint) }
.swatch.word { height: 0.5rem; background: none }

.notices {
  anchor-name: --notices;
  position: fixed;
  z-index: 10;
  inset: auto 1rem 1rem;
  max-width: 32rem;
  max-height: 40dvh;
  margin-inline: auto;
  overflow-y: auto;
  outline: none;
}

.notices [role] {
  display: flex;
  align-items: center;
  justify-content: space-between;
  gap: 1rem;
  margin-top: 0.4rem;
  padding: 0.6rem 1rem;
  border-radius: 10px;
  background: var(--ink);
  color: var(--background);
  overflow-wrap: anywhere;
}

.notices button { flex: none; padding: 0; border: none; background: none; box-shadow: none; color: inherit; text-decoration: underline }

/* Toasts stack on top of the notices. Their own place is set inline. */
.toasts:not(dialog *) { bottom: anchor(--notices top) !important }

/* This keeps toasts off the inspector. */
@media (width >= 66rem) {
  .toasts { --toasts-inset: auto 19rem 1rem auto }
}

/* Toasts move into an open dialog, whose buttons are at its foot. A wide one fits above its switch. */
dialog .toasts { --toasts-inset: 0.25rem 0.5rem auto auto; width: min(26rem, 100% - 1rem) }

@media (width < 66rem) {
  .app { grid-template: "top top" "main main" "setup items" / minmax(0, 1fr) minmax(0, 1fr); height: auto }
  main, .panel { overflow-y: visible }
  .rings { flex: none; overflow-y: visible }
  .inspector { order: -1; border-top: none; border-bottom: 1px solid var(--border); box-shadow: none }
}

@media (width < 44rem) {
  .app { grid-template: "top" "main" "items" "setup" / minmax(0, 1fr) }
  .panel:is(.setup, .items) { border-inline: none; border-top: 1px solid var(--border) }
  .toolbar { flex: 1 0 100%; justify-content: space-between; gap: 0 }
  .toolbar .ghost:not(.icon) { padding-inline: 0.3rem }
  main { padding-inline: 0.5rem }
}
