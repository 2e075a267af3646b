.structure { --height: 4.75rem; display: grid; align-content: start; padding-top: 0.5rem }

.beam {
  z-index: 0;
  padding: 0.3rem 0.5rem;
  border-radius: 4px;
  background: var(--success);
  color: var(--card);
  font-size: 0.85rem;
  font-weight: 700;
  text-align: center;
}

.one_source .beam { background: var(--warning); transform: rotate(8deg); transform-origin: 34% 100% }
.unsupported .beam { background: var(--destructive); transform: translateY(var(--height)) }

.pillars { display: flex; gap: 0.25rem }
.support { display: grid; flex: 1; align-content: start; justify-items: center; min-width: 0 }
.pillar, .gap { width: min(3.25rem, 100%); height: var(--height) }
.pillar { display: grid; gap: 2px; padding-top: 2px; overflow: hidden }

.pillar span {
  display: grid;
  place-items: center;
  min-height: 0;
  border: 1px solid color-mix(in srgb, var(--ink) 45%, transparent);
  border-radius: 3px;
  background: var(--tint);
  color: var(--ink);
  font: 700 0.8rem/1 var(--font-sans);
}

.gap { border: 1px dashed var(--input); border-block: 0; opacity: 0.6 }

small {
  width: calc(100% + 0.25rem);
  padding: 0.3rem 0.2rem 0;
  border-top: 2px solid var(--input);
  color: var(--muted-foreground);
  font-size: 0.75rem;
  line-height: 1.25;
  text-align: center;
  overflow-wrap: anywhere;
}
