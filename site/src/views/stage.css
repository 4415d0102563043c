/* The drawing has to fill its element for the pointer to be exact, so only its width is set. */
.monitor {
  box-sizing: content-box;
  width: min(100% - 16px, max(100dvh - 25rem, 22rem) * var(--ratio));
  margin-inline: auto;
  padding: 8px;
  border-radius: 12px;
  background: light-dark(#1d2629, #3a474b);
  box-shadow: 0 10px 24px -12px #0008;
}

svg {
  display: block;
  width: 100%;
  border-radius: 4px;
  background: var(--screen);
  touch-action: none;
  user-select: none;
}

text { text-anchor: middle; dominant-baseline: central }

.grid line { stroke: var(--ink); stroke-opacity: 0.08 }
.grid text { fill: var(--ink); fill-opacity: 0.6; font-size: 0.9em }
.grid, .region, .shifted, .still, .position { pointer-events: none }

.ring, .cross, .stimulus { cursor: grab }
.locked .stimulus { cursor: pointer }
.ring { fill: none; stroke: var(--ink) }
.ring .outline { stroke-opacity: 0.6; stroke-dasharray: 3 4 }
.ring .handle { stroke-opacity: 0; stroke-width: 14 }
.ring:hover .handle { stroke-opacity: 0.08 }
.cross circle { fill: transparent }
.cross line { stroke: var(--ink); stroke-width: 2 }

/* These are a Target's rectangles. Its region is drawn only while it may differ from `shifted`. */
.region { fill: none; stroke: var(--margin); stroke-width: 1.5 }
.shifted { fill: var(--margin); fill-opacity: 0.1; stroke: var(--margin); stroke-opacity: 0.6 }
.still { fill: var(--margin); fill-opacity: 0.22 }
.body { fill: var(--tint); stroke: var(--tint); stroke-width: 1.5 }
.selected .body { stroke: var(--ink); stroke-width: 3 }
.body.word { fill: var(--screen) }
text.word { fill: var(--ink); font-family: "Courier New", "Liberation Mono", monospace; white-space: pre }
.caption { fill: white; font-weight: 600 }
.position circle { fill: var(--ink); stroke: var(--screen) }
.position text { fill: var(--screen); font-size: 0.85em; font-weight: 700 }

.legend { display: flex; flex-wrap: wrap; gap: 0.25rem 1rem; margin: 0; padding: 0; list-style: none }
.legend li { display: flex; align-items: center; gap: 0.4rem; margin: 0; font-size: 0.8rem }
.legend .readout { flex: 1 0 17rem; justify-content: end; font-variant-numeric: tabular-nums }
.legend span { width: 0.8rem; height: 0.8rem; border-radius: 2px }
.key-still { background: color-mix(in srgb, var(--margin) 35%, var(--screen)) }
.key-shifted { background: color-mix(in srgb, var(--margin) 10%, var(--screen)); border: 1px solid var(--margin) }
.key-region { border: 2px solid var(--margin) }
.key-overlap { background: var(--clash) }
