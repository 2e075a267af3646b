.structure { --height: 5.25rem; isolation: isolate; display: grid; align-content: center; margin: 0; padding-top: 0.75rem }

.beam {
  z-index: 1;
  padding: 0.3rem 0.5rem;
  border-radius: 4px;
  background: var(--success);
  color: var(--card);
  font-size: 0.85rem;
  font-weight: 700;
  text-align: center;
}

.one_source .beam { background: var(--warning); transform: rotate(8deg); transform-origin: 34% 100% }
.unsupported .beam { background: var(--destructive); transform: translateY(var(--height)) }

.pillars { display: grid; grid: auto auto / auto-flow minmax(0, 1fr); justify-items: center }
.support { display: contents }
.pillar, .gap { width: min(3.75rem, 90%); min-height: var(--height) }
.pillar { display: grid; gap: 2px; padding-top: 2px }

.pillar span {
  display: grid;
  place-items: center;
  min-height: 1.2rem;
  border: 1px solid color-mix(in srgb, var(--ink) 45%, transparent);
  border-radius: 3px;
  background: var(--tint);
  color: var(--ink);
  font: 700 0.8rem/1 var(--font-sans);
}

.gap { border: 1px dashed var(--input); border-block: 0; opacity: 0.6 }

small {
  width: 100%;
  padding: 0.3rem 0.2rem 0;
  border-top: 2px solid var(--input);
  color: var(--muted-foreground);
  font-size: 0.75rem;
  line-height: 1.25;
  text-align: center;
  overflow-wrap: anywhere;
}

/* There's no room to name more than five sources, and the cards' letters say which they are. */
.pillars:has(> :nth-child(6)) small { font-size: 0 }
