label, .next-step { margin: 0 }
textarea { min-height: 3.75rem }
.next-step { white-space: pre-line; overflow-wrap: anywhere }
.saving { color: var(--muted-foreground); font-size: 0.85rem; overflow-wrap: anywhere }
.saving :global(p) { margin: 0 }
