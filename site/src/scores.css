.points-table { display: grid; grid-template-columns: minmax(0, 1fr); gap: 0.4rem }
.points-table :global(tr) { height: auto; background: none }
.points-table :global(:is(th, td)) { height: auto; padding-block: 0.25rem; background: none }
