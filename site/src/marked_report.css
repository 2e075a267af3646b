.debrief { display: grid; grid-template-columns: minmax(0, 1fr); gap: 0.9rem }
h2 { margin: 1rem 0 0 }
.marked { display: grid; grid-template-columns: 21rem minmax(0, 1fr); gap: 1rem 3rem; padding: 1.25rem 1.75rem; break-inside: avoid }
.discussion { display: grid; align-content: start; gap: 0.7rem; margin: 0 }
.discussion dl { display: grid; grid-template-columns: minmax(0, 1fr); gap: 0.4rem; margin: 0 }
.discussion dl > div { display: grid; grid-template-columns: 10rem minmax(0, 1fr); align-items: baseline }
.discussion dt { color: var(--muted-foreground); font-size: 0.85rem; font-weight: 400 }
.discussion dd, .reason, .points { margin: 0 }
.points { font-weight: 600 }
.stray :global(.card-chip) { background: var(--secondary); color: var(--muted-foreground) }
.stray :global(.chip-text) { text-decoration: line-through }
.explanation { padding-inline-start: 0.75rem; border-inline-start: 3px solid var(--border) }
:is(.overlooked, .missed) :global(.beam) { background: var(--primary-text) }

@media (max-width: 48rem) {
  .marked, .discussion dl > div { grid-template-columns: minmax(0, 1fr); gap: 0.2rem }
  .marked { gap: 0.75rem; padding: 1rem }
  .discussion { order: -1 }
}
