.legend { margin-left: auto; display: flex; flex-wrap: wrap; gap: 0.25rem 0.9rem; font-size: 0.78rem; color: var(--muted-foreground) }
.legend li { display: flex; gap: 0.35rem; align-items: center; margin: 0 }
.swatch { width: 1rem; height: 0.8rem; border-radius: 3px }

.score {
  display: grid;
  grid-auto-flow: column;
  grid-template-columns: max-content;
  grid-auto-columns: minmax(5.6rem, 1fr);
  overflow-x: auto;
}

/* The padding clears the parts' names, which stay in front of the bars. */
.snapping { scroll-snap-type: x mandatory; scroll-padding-left: 5rem }
:is(.parts, .over) + .bar:not(.over) { scroll-snap-align: start }

.parts, .bar { display: grid; grid-row: 1 / -1; grid-template-rows: subgrid; gap: 0 }

.parts {
  position: sticky;
  left: 0;
  z-index: 1;
  align-items: center;
  padding-right: 0.6rem;
  background: var(--card);
  font: italic 0.95rem var(--font-heading);
  text-align: right;
}

.bar { grid-template-columns: 100%; align-items: stretch; padding: 0; text-align: center; outline-offset: -2px }
.over .line > * { opacity: 0.45 }
.over .day { color: var(--muted-foreground) }
.day { padding-block: 0.25rem; font: 600 1rem var(--font-heading) }
.coming { padding-block: 0.25rem; font-size: 0.78rem; color: var(--muted-foreground) }
.marking { overflow: hidden; font: italic 0.82rem var(--font-heading); text-overflow: ellipsis; white-space: nowrap }
.coming b { font-size: 1rem; color: var(--foreground) }

/* A large section wraps, and each row of notes gets a staff line through it. */
.line {
  display: flex;
  flex-wrap: wrap;
  gap: 0 3px;
  place-content: start center;
  padding-inline: 3px;
  border-right: 1px solid var(--staff);
  background-image: linear-gradient(transparent 11px, var(--staff) 11px 12px, transparent 12px);
  background-size: 100% 23px;
}

.parts + .bar .line { border-left: 3px solid var(--foreground) }
.bar:last-child .line { border-right: 4px double var(--foreground) }
.strength-at_risk { background-color: color-mix(in srgb, var(--warning-mark) 22%, transparent) }
.strength-short { background-color: color-mix(in srgb, var(--destructive) 22%, transparent) }

.meter { display: flex; align-items: center; width: 100%; height: 23px; padding-right: 3px }
.meter b { width: 1.4rem; margin-right: 2px; border-radius: 3px; background: var(--card); font-size: 0.75rem }
.meter i { height: 9px; background: var(--ink); print-color-adjust: exact }
.meter .is-maybe { background: var(--warning-mark) }
.meter .is-unknown { background: var(--accent) }

.note { box-sizing: border-box; width: 13px; height: 11px; margin-block: 6px; print-color-adjust: exact }
.note.is-yes, .note.is-maybe { border: 2px solid var(--ink); border-radius: 50%; transform: rotate(-24deg) scaleY(0.88) }
.note.is-yes { background: var(--ink) }
.note.is-maybe { background: var(--card) }
.note.is-unknown { border: 1.5px dotted var(--ink); border-radius: 50%; background: var(--card); transform: scaleX(0.85) }

.note.is-no {
  background: var(--ink);
  clip-path: polygon(20% 0, 50% 36%, 80% 0, 92% 14%, 62% 50%, 92% 86%, 80% 100%, 50% 64%, 20% 100%, 8% 86%, 38% 50%, 8% 14%);
}
