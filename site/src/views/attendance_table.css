.attendance :global(:is(td, th)) { height: auto; padding: 2px; text-align: center; white-space: nowrap }
.attendance :global(:is(td, th):first-child) { padding-inline: 0.5rem; text-align: left }
.attendance :global(thead th) { padding-block: 0.4rem }

.cell, .key { display: flex; gap: 2px; align-items: center }
.cell { border-radius: 4px; background: var(--wash) }
.tick { flex: none; width: 1rem; margin-right: 2px; border-radius: 50%; color: var(--card); font: 700 0.7rem/1rem var(--font-sans); text-align: center; print-color-adjust: exact }
.tick.present { background: var(--success) }
.tick.absent { background: var(--destructive) }
.tick.present::before { content: "✓" }
.tick.absent::before { content: "✕" }

.answer {
  display: block;
  flex: 1;
  min-width: 0;
  padding-block: 0.25rem;
  color: var(--ink);
  font-size: 0.8rem;
  text-align: center;
}

.answer:is(.is-no, .is-maybe) { font-weight: 700 }

.attendance .part > * { padding-top: 0.8rem; font-size: 0.82rem }
.attendance .part th { font: italic 600 1.1rem var(--font-heading); color: var(--primary-text) }
.strength-at_risk { color: var(--warning); font-weight: 700 }
.strength-short { color: var(--destructive); font-weight: 700 }
:is(.strength-at_risk, .strength-short)::before { content: "▾ " / "Thin: " }

.total > * { color: var(--ink, var(--foreground)); font-weight: 600 }
.total:is(.is-yes, .whole) > * { border-top: 2px solid var(--staff) }

@media screen {
  .attendance { max-height: max(24rem, 100dvh - 6rem) }
}

@media print {
  .answer {  font-size: 0.65rem }
}
