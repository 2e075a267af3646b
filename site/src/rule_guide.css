.rule-guide { display: grid; gap: 0.9rem; margin: 0; padding: 0; list-style: none }
li { display: flex; align-items: center; gap: 0.9rem }
li > div { display: grid }

.picture {
  display: grid;
  flex: none;
  place-items: center;
  width: 3rem;
  height: 3rem;
  border-radius: var(--radius);
  background: color-mix(in srgb, currentColor 11%, transparent);
  font-size: 1.5rem;
}
