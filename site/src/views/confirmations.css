.options { --gap: 0.5rem 1.5rem; align-items: center }
.options label:first-child { display: flex; gap: 0.6rem; align-items: center; white-space: nowrap }
.drafts { display: grid; grid-template-columns: repeat(auto-fill, minmax(min(22rem, 100%), 1fr)); gap: 0.8rem }
article { align-content: start; break-inside: avoid }
.draft { font: 1.05rem/1.35 var(--font-heading); white-space: pre-line; overflow-wrap: anywhere }
