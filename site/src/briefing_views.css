.start { display: grid; grid-template-columns: minmax(0, 1fr) 26rem; align-items: start; gap: 2rem 3rem }
.start > .card { padding: 1.75rem }
.start > :last-child { padding-top: 1.75rem }
.start .story { font-size: 1.05rem }
.story { max-width: 46rem; line-height: 1.6; white-space: pre-line; overflow-wrap: anywhere }

@media (max-width: 60rem) {
  .start { grid-template-columns: minmax(0, 1fr) }
  .start > .card { padding: 1rem }
  .start > :last-child { padding-top: 0 }
}
