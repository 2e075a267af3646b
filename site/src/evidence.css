.board { display: grid; grid-template-columns: minmax(0, 1fr); gap: 1.5rem }
.board > header { justify-content: space-between }
.board > header input { flex: 0 1 16rem; width: auto }
.source { display: grid; grid-template-columns: minmax(0, 1fr); gap: 0.6rem }
.source > header { gap: 0.25rem 0.6rem }
.source h3 { margin: 0; font-size: 1.05rem; overflow-wrap: anywhere }

.letter {
  display: grid;
  place-items: center;
  width: 1.7rem;
  height: 1.7rem;
  border-radius: 6px;
  background: var(--ink);
  color: var(--card);
  font-weight: 700;
}

.kind {
  display: inline-flex;
  align-items: center;
  gap: 0.3rem;
  color: var(--muted-foreground);
  font-size: 0.85rem;
}

.cards {
  display: grid;
  grid-template-columns: repeat(auto-fill, minmax(min(16rem, 100%), 1fr));
  gap: 0.75rem;
  margin: 0;
  padding: 0;
  list-style: none;
}

.evidence-card {
  display: flex;
  flex-direction: column;
  gap: 0.4rem;
  padding: 0.8rem 0.9rem 0.65rem;
  border: 1px solid var(--border);
  border-top: 3px solid var(--ink);
  border-radius: 3px 3px var(--radius) var(--radius);
  background: var(--card);
}

.evidence-card footer {
  display: flex;
  flex-wrap: wrap;
  align-items: center;
  gap: 0.3rem;
  margin-top: auto;
  padding-top: 0.25rem;
}

h4 { margin: 0; font: 600 0.95rem/1.35 var(--font-sans); overflow-wrap: anywhere }
.card-label { margin-inline-end: 0.2rem; color: var(--ink); font-weight: 700 }
.evidence { margin: 0; line-height: 1.5; white-space: pre-line; overflow-wrap: anywhere }
.preview { display: grid; gap: 0.35rem; color: var(--foreground); font-size: 0.9rem; text-align: start }

.card-chip {
  display: inline-flex;
  align-items: center;
  gap: 0.2rem;
  max-width: 100%;
  padding: 0.15rem 0.5rem;
  border-radius: 5px;
  background: var(--tint);
  color: var(--ink);
  font-size: 0.85rem;
}

.chip-text { cursor: default; overflow-wrap: anywhere }

@media (max-width: 40rem) {
  .board > header input { flex: 1 1 100% }
}
