.workbench { display: grid; grid-template-columns: minmax(0, 1fr) 26rem; align-items: start; gap: 2rem }
.switcher { display: none }

aside {
  position: sticky;
  top: calc(var(--look-bars) + 1rem);
  display: grid;
  grid-template-columns: minmax(0, 1fr);
  gap: 0.75rem;
  max-height: calc(100dvh - var(--look-bars) - 2rem);
  overflow-y: auto;
  padding: 1rem;
  border: 1px solid var(--border);
  border-radius: calc(var(--radius) * 1.5);
  background: var(--muted);
}

.finding-heading { display: flex; align-items: start; gap: 0.6rem }
.finding-heading > div { flex: 1; min-width: 0 }
.finding-heading h3 { margin: 0; text-wrap: wrap; font: 600 1rem/1.35 var(--font-sans); overflow-wrap: anywhere }

.finding-number {
  display: inline-grid;
  flex: none;
  place-items: center;
  width: 1.7rem;
  height: 1.7rem;
  border-radius: 50%;
  background: var(--selected);
  color: var(--primary-text);
  font-size: 0.85rem;
  font-weight: 700;
}

.finding-number.small { width: 1.5rem; height: 1.5rem; cursor: default }
.card-chips { display: flex; flex-wrap: wrap; gap: 0.3rem; margin: 0; padding: 0; list-style: none }

@media (max-width: 60rem) {
  .workbench { grid-template-columns: minmax(0, 1fr); gap: 1rem }

  /* This clears the top bar. On a phone, --look-bars counts the bottom one too. */
  .switcher { position: sticky; top: 3.75rem; z-index: 1; display: flex; width: 100% }
  .switcher button { flex: 1 }
  aside { position: static; max-height: none; padding: 0.75rem }

  /* A dialog would be hidden along with its side, and would still block the page. */
  .workbench:not(.shows-side) aside:not(:has(:global(dialog))),
  .shows-side .evidence-side:not(:has(:global(dialog))) { display: none }
}
