.singer-dialog { width: min(48rem, 100vw - 1rem); max-width: none }
form { max-width: none }
.columns { --column-width: 17rem }
.history { align-content: start }
.dates { display: grid; grid-template-columns: 1fr auto; gap: 0.25rem 0.5rem; align-items: center }
.dates button[aria-pressed="true"] { background: var(--ink); color: var(--card) }
footer { align-items: center }
footer small { margin-right: auto }
