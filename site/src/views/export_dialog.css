dialog.export { width: min(60rem, 100vw - 2rem); max-width: none; --code-max-height: 36dvh }
dialog.export.by-set { --code-max-height: 22dvh }
dialog.export .stack > :global(*) { min-width: 0; margin-block: 0 }
.equal-regions { gap: 0.25rem 1rem }
