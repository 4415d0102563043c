.filmstrip { display: flex; gap: 0.25rem; overflow-x: auto; padding: 2px }

button { display: grid; flex: 1 0 6.2rem; gap: 0.25rem; max-width: 9rem; padding: 0.25rem; border-radius: 8px }
button[aria-pressed="true"] { background: var(--card); box-shadow: 0 0 0 2px var(--primary) }
button span { display: flex; align-items: center; justify-content: center; gap: 0.25rem; font-size: 0.75rem }
button.faulty span { color: var(--clash); font-weight: 600 }

.thumbnail { width: 100%; height: auto; max-height: 6rem; border: 1px solid var(--border); border-radius: 4px; background: var(--screen) }
.thumbnail :global(rect:not(.overlap)) { fill: var(--tint) }
