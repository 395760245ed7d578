.attendance :global(:is(td, th)) { height: auto; padding: 2px; text-align: center; white-space: nowrap }
.attendance :global(:is(td, th):first-child) { padding-inline: 0.5rem; text-align: left }
.attendance :global(thead th) { padding-block: 0.4rem }

.cell, .key { display: flex; gap: 2px; align-items: center }
.tick { display: inline-flex; flex: none; padding: 1px; border-radius: 50%; color: var(--card); font-size: 0.75rem; print-color-adjust: exact }
.tick.present { background: var(--success) }
.tick.absent { background: var(--destructive) }

.answer {
  display: block;
  flex: 1;
  min-width: 0;
  padding-block: 0.25rem;
  border-radius: 4px;
  background: var(--wash);
  color: var(--ink);
  font-size: 0.8rem;
  text-align: center;
}

.answer:is(.is-no, .is-maybe) { font-weight: 700 }

.attendance .part > * { padding-top: 0.8rem; font-size: 0.82rem }
.attendance .part th { font: italic 600 1.1rem var(--font-heading); color: var(--primary-text) }
.strength-at_risk { color: var(--warning); font-weight: 700 }
.strength-short { color: var(--destructive); font-weight: 700 }
:is(.strength-at_risk, .strength-short)::before { content: "▾ " / "Thin: " }

.total > * { color: var(--ink, var(--foreground)); font-weight: 600 }
.total:is(.is-yes, .whole) > * { border-top: 2px solid var(--staff) }

@media screen {
  .attendance { max-height: max(24rem, 100dvh - 6rem) }
}

@media print {
  .answer {  font-size: 0.65rem }
}
