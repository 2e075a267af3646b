.case-tiles {
  display: grid;
  grid-template-columns: repeat(auto-fill, minmax(min(22rem, 100%), 1fr));
  gap: 1rem;
  margin: 0;
  padding: 0;
  list-style: none;
}

.case-tile { position: relative; display: flex; flex-direction: column; gap: 0.4rem }
.case-tile > * { margin: 0 }
.case-tile footer { display: flex; flex-wrap: wrap; align-items: center; justify-content: space-between; gap: 0.5rem; margin-top: auto; padding-top: 0.6rem }
.case-tile h3 { font: 700 1.25rem/1.25 var(--font-heading); overflow-wrap: anywhere }

.story {
  display: -webkit-box;
  -webkit-box-orient: vertical;
  -webkit-line-clamp: 3;
  overflow: hidden;
  color: var(--muted-foreground);
}

.case-tile:hover { border-color: var(--primary) }
.case-tile h3 a { color: inherit; text-decoration: none }
.case-tile h3 a::after { content: ""; position: absolute; inset: 0 }
.shelf { display: grid; gap: 0.75rem; padding-top: 0.75rem }
.shelf h2 { margin: 0 }
