h2 { margin: 1rem 0 0 }
.tallies { margin: 0; padding: 0; list-style: none }

.tallies li {
  display: grid;
  grid-template-columns: minmax(0, 1fr) 9.5rem minmax(0, 1.1fr);
  align-items: center;
  gap: 0.5rem 1.5rem;
  padding: 0.7rem 0;
  border-top: 1px solid var(--border);
}

.outcome-corroborated { --mark: var(--success-mark) }
.outcome-one_source { --mark: var(--warning-mark) }
.outcome-unsupported { --mark: var(--destructive) }
.outcome-overlooked { --mark: var(--primary-text) }
.outcome-followed_up { --mark: color-mix(in srgb, var(--success-mark) 45%, var(--background)) }
.outcome-groundless { --mark: color-mix(in srgb, var(--destructive) 45%, var(--background)) }
.outcome-missed { --mark: color-mix(in srgb, var(--primary-text) 45%, var(--background)) }
.outcome-left_out { --mark: var(--accent) }

.bar { display: flex; gap: 2px; height: 0.8rem; print-color-adjust: exact }
.bar span { flex: 1; border-radius: 3px; background: var(--mark) }

.legend {
  display: flex;
  flex-wrap: wrap;
  gap: 0 0.9rem;
  margin: 0.35rem 0 0;
  color: var(--muted-foreground);
  font-size: 0.82rem;
}

.legend span::before {
  content: "";
  display: inline-block;
  width: 0.55rem;
  height: 0.55rem;
  margin-inline-end: 0.35rem;
  border-radius: 2px;
  background: var(--mark);
}

@media (max-width: 48rem) {
  .tallies li { grid-template-columns: minmax(0, 1fr) }
}
