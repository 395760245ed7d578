.roll { width: 100%; max-width: 40rem; margin-inline: auto }
.day { display: flex; gap: 0.6rem; align-items: center; font: 600 1.4rem var(--font-heading); white-space: nowrap }
.day select { max-width: 12rem; font-family: var(--font-sans) }
.fills button { flex: 1 1 15rem; min-height: 2.75rem }
h3 { margin: 0.4rem 0 0; font: italic 600 1.1rem var(--font-heading); color: var(--primary-text) }

li { display: flex; gap: 0.5rem; align-items: center; margin: 0; padding-block: 0.25rem; border-top: 1px solid var(--border) }
.who { display: grid; flex: 1; min-width: 0; line-height: 1.25; overflow-wrap: anywhere }
.who small { color: var(--ink) }

/* These are large enough for a thumb. */
.segmented { flex: none }
.segmented button { min-height: 2.75rem; padding-inline: 0.6rem }
.segmented :is(.is-yes, .is-no)[aria-pressed="true"] { background: var(--ink); color: var(--card) }
