u {
  border-radius: 3px;
  background: var(--wash);
  text-decoration: underline 2.5px var(--ink);
  text-decoration-skip-ink: none;
  text-underline-offset: 0.25em;
}

.doubted { text-decoration: underline wavy 1px var(--muted-foreground); text-underline-offset: 0.25em }

.effects { --gap: 0.35rem; font-size: 0.82rem }
.effects:empty { display: none }
.effects li { margin: 0 }
.effect { padding: 0.15rem 0.6rem; border-radius: 0.8rem; background: var(--wash); color: var(--ink) }
