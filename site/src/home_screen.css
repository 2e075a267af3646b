.case-tiles {
  display: grid;
  grid-template-columns: repeat(auto-fill, minmax(min(19rem, 100%), 1fr));
  gap: 1rem;
  padding: 0;
  list-style: none;
}

.case-tile { position: relative; display: flex; flex-direction: column; gap: 0.4rem }
.case-tile h3 { font-size: 1.25rem; overflow-wrap: anywhere }

.story {
  display: -webkit-box;
  -webkit-box-orient: vertical;
  -webkit-line-clamp: 3;
  overflow: hidden;
  color: var(--muted-foreground);
}

.case-tile:hover { border-color: var(--primary) }
.case-tile h3 a { color: inherit; text-decoration: none }
.case-tile h3 a::after { content: ""; position: absolute; inset: 0 }
