.add { width: 100%; min-height: 2.75rem; border: 1px dashed var(--input); background: none }
.add:hover { background: var(--secondary) }
