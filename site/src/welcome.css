.welcome {
  display: grid;
  grid-template-columns: minmax(0, 36rem) 24rem;
  place-content: center;
  align-items: center;
  gap: 2rem 5rem;
  min-height: 100dvh;
  padding: 2rem 1.25rem;
}

h1 { font-size: clamp(2.2rem, 5vw, 3.5rem); line-height: 1.05 }
.lede { color: var(--muted-foreground); font-size: 1.15rem; line-height: 1.55 }

@media (max-width: 56rem) {
  .welcome { grid-template-columns: minmax(0, 30rem) }
}
