.verdict { --tone: var(--clear); display: flex; align-items: center; gap: 0.7rem; height: 3rem }
.verdict.faulty { --tone: var(--clash) }
.verdict > :global(svg) { flex: none; width: 1.6rem; height: 1.6rem; color: var(--tone) }
[role="status"] { display: grid; flex: 1; line-height: 1.3 }
strong { color: var(--tone); font-size: 1.05rem }
button { border: 1px solid var(--input); background: var(--background) }
button:hover { border-color: var(--primary) }

@media (width < 44rem) {
  .verdict { height: 5.5rem }
  .verdict > :global(svg) { display: none }
  strong { font-size: 0.95rem }
  button { width: 6rem; padding-block: 0.4rem; white-space: normal }
}
