.class-dialog { width: 46rem }

/* The height is fixed, so that the search box stays where it is as the list narrows. */
.candidates { height: clamp(12rem, 100dvh - 26rem, 34rem) }

.tick { display: flex; align-items: center; gap: 0.75rem; margin: 0; white-space: normal; overflow-wrap: anywhere; cursor: pointer }
.tick small { display: block }
.tick .badge { flex: none }
