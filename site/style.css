@import "stet/look";

@palette { color: #6b2d5c; gray: warm }

:root {
  --font-heading: "Iowan Old Style", "Palatino Linotype", Palatino, Georgia, "Liberation Serif", serif;
  --paper: light-dark(#faf6ee, #171413);
  --staff: light-dark(#b9ae9d, #5a524b);
}

html, body { background: var(--paper) }
h1, h2, p { margin: 0 }
h2 { font-family: var(--font-heading); font-size: 1.4rem; letter-spacing: 0 }

/* Each answer has one color wherever it appears, and a shape of its own besides. */
.is-yes { --ink: var(--success); --wash: var(--success-soft) }
.is-maybe { --ink: var(--warning); --wash: var(--warning-soft) }
.is-no { --ink: var(--destructive); --wash: var(--destructive-soft) }
.is-unknown { --ink: var(--muted-foreground); --wash: var(--secondary) }

.page {
  display: grid;
  grid-template-columns: minmax(0, 1fr);
  gap: 1.1rem;
  max-width: 78rem;
  margin-inline: auto;
  padding: 1.25rem clamp(0.75rem, 3vw, 2rem) 4rem;
}

.masthead { display: flex; flex-wrap: wrap; gap: 0.5rem 1rem; align-items: center }
.masthead h1 { display: flex; gap: 0.5rem; align-items: center; font-size: 2rem; color: var(--primary-text) }
.masthead > p { flex: 1 1 16rem }

.sheet { padding: 1rem; border: 1px solid var(--border); border-radius: 0.75rem; background: var(--card) }
.sheet.stack { --gap: 0.6rem }
:where(.bare) { margin: 0; padding: 0; list-style: none }

.needs-look { border-color: var(--warning-mark) }
.quotation { font: 1.15rem/1.7 var(--font-heading); white-space: pre-line; overflow-wrap: anywhere }

@media (max-width: 30rem) {
  [role="tablist"] { display: grid; grid-template-columns: 1fr 1fr; gap: 0 }
  [role="tab"] { justify-content: center }
}

textarea { background: var(--card); line-height: 1.5 }

@media print {
  html, body { background: none }
  .screen-only { display: none }
}
