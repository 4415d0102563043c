.introduction { margin-top: auto; color: var(--muted-foreground) }
dialog.help { width: min(38rem, 100vw - 2rem); max-width: none }
dialog.help h3 { margin: 0 0 0.2rem; font-size: 1rem }
dialog.help p { margin-bottom: 1rem; font-size: 0.875rem }
.row { margin-top: 1rem }
