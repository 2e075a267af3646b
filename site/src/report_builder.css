h3.eyebrow { margin-top: 0.5rem }
.other-findings { margin: 0; padding: 0; list-style: none }
.other-findings li { padding: 0.55rem 0.25rem; border-top: 1px solid var(--border) }
.other-findings :global(h3) { font-size: 0.95rem; font-weight: 400 }
.uncite { display: grid; place-items: center; width: 1.5rem; height: 1.5rem; margin: -0.15rem -0.4rem -0.15rem 0; opacity: 0.7 }
.uncite:hover { opacity: 1 }
.spread.warning { color: var(--warning) }
.stance-switch { justify-self: start }

/* It keeps its line, so that a field doesn't move as it's typed in. */
.unsaved { min-height: 1.3rem; margin-block: -0.5rem }
