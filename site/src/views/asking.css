.prompt {
  display: flex;
  flex-wrap: wrap;
  gap: 0.4rem 1rem;
  align-items: center;
  justify-content: space-between;
  padding: 0.55rem 0.75rem;
  border-radius: 0.5rem;
  background: var(--warning-soft);
}

.prompt p { display: flex; gap: 0.45rem; align-items: center; overflow-wrap: anywhere }
.prompt :global(svg) { flex: none; color: var(--warning) }
.prompt .row { --gap: 0.35rem }
.prompt button { border: 1px solid var(--warning-mark); background: var(--card) }
.prompt button:hover { background: var(--accent) }
select { width: auto }
