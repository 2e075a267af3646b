@import "stet/look";

/* The blue of an auditor's pen, on warm paper. Green, amber and red are kept for verdicts. */
@palette { color: #2b4a8b; gray: warm }

:root {
  --font-heading: "Iowan Old Style", Charter, Georgia, "Liberation Serif", serif;
  --radius: 8px;
}

h1 { font-size: 2rem; overflow-wrap: anywhere }
h2 { font: 700 1.35rem/1.25 var(--font-heading) }

/* The evidence and the report sit side by side, so the app is wider than the look's usual page. */
main.flow:not(.narrow) { max-width: 88rem }

@media (min-width: 60rem) {
  .shell > header { padding-inline: max(2.5rem, (100% - 83rem) / 2) }
}

.eyebrow {
  margin: 0;
  color: var(--muted-foreground);
  font: 600 0.72rem/1.4 var(--font-sans);
  letter-spacing: 0.07em;
  text-transform: uppercase;
}

/* Each source has one of these colors, which its cards have too. */
.ink-1 { --ink: var(--ink-1); --tint: var(--tint-1) }
.ink-2 { --ink: var(--ink-2); --tint: var(--tint-2) }
.ink-3 { --ink: var(--ink-3); --tint: var(--tint-3) }
.ink-4 { --ink: var(--ink-4); --tint: var(--tint-4) }
.ink-5 { --ink: var(--ink-5); --tint: var(--tint-5) }
.ink-6 { --ink: var(--ink-6); --tint: var(--tint-6) }

.side-finding {
  display: grid;
  grid-template-columns: minmax(0, 1fr);
  gap: 0.6rem;
  padding: 0.75rem;
  border: 1px solid var(--border);
  border-radius: var(--radius);
  background: var(--card);
}

.side-finding > * { margin: 0 }

.explanation {
  margin: 0;
  color: var(--muted-foreground);
  font-size: 0.9rem;
  white-space: pre-line;
  overflow-wrap: anywhere;
}

.deadline svg { margin-inline: 0.25rem 0.3rem; vertical-align: -0.15em }
.person { display: inline-flex; align-items: center; gap: 0.6rem }

.link-menu { width: min(26rem, 92vw) }
.link-menu span { white-space: normal }

/* Unless the window is wide, a notice at its foot would cover a toast that says what wasn't saved. */
@media (width < 80rem) {
  .toasts.beside-notice { --toasts-inset: 0.25rem 1rem auto auto }
}

.form-dialog { width: 36rem }
.form-dialog .stats { grid-template-columns: repeat(3, 1fr) }
.form-dialog textarea { min-height: 6rem }

/* Signing in */
.sign-in { width: 100%; max-width: 24rem; margin-inline: auto }
.signed-out { visibility: hidden }
.sign-in-again { width: 26rem; border: 0; background: none; box-shadow: none }
.sign-in-again[open] { display: grid; gap: 1rem }
.sign-in-again > .row { order: -1 }
.sign-in-again::backdrop { background: var(--background) }
fieldset[name=code] { display: contents }
