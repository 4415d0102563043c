.set-picker { display: flex; flex-wrap: wrap; align-items: start; justify-content: end; gap: 0.25rem 0.5rem }
.choices { display: flex; flex: 1 1 18rem; flex-wrap: wrap; gap: 0.3rem; min-width: 0; max-height: 5.2rem; padding: 2px; overflow-y: auto }
button { border: 1px solid var(--input); background: var(--background) }

label {
  position: relative;
  display: flex;
  align-items: center;
  gap: 0.25rem;
  max-width: 100%;
  margin: 0;
  padding: 0.2rem 0.6rem;
  border: 1px solid var(--border);
  border-radius: 1rem;
  background: var(--background);
  font-size: 0.8rem;
  overflow-wrap: anywhere;
}

label > :global(svg) { flex: none }
label.faulty { border-color: var(--clash); color: var(--clash); font-weight: 600 }
label:has(:checked) { box-shadow: 0 0 0 2px var(--primary) }
label:has(:focus-visible) { outline: 2px solid var(--ink); outline-offset: -1px }
input { position: absolute; inset: 0; width: 100%; height: 100%; margin: 0; opacity: 0; cursor: pointer }
