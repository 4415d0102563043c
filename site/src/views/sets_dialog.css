dialog.sets { width: min(60rem, 100vw - 2rem); max-width: none }
dialog.sets .stack > * { min-width: 0; margin-block: 0 }
.alert { overflow-wrap: anywhere }

/* The field is as tall as the numbers beside it, and the two scroll together. */
.table-field { display: grid; grid-template-columns: auto minmax(0, 1fr); max-height: 36dvh; overflow-y: auto; border: 1px solid var(--input); border-radius: 6px }
.table-field:focus-within { outline: 2px solid var(--primary) }
pre, textarea { margin: 0; padding: 0.4rem 0.5rem 1.2rem; border: none; border-radius: 0; font: 0.9rem / 1.5rem ui-monospace, monospace }
pre { overflow: visible; background: var(--desk); color: var(--muted-foreground); text-align: right; user-select: none }
textarea { field-sizing: fixed; width: 100%; height: auto; max-height: none; overflow-y: hidden; outline: none; box-shadow: none; resize: none; tab-size: 12; text-overflow: clip }
