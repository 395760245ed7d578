h3 { margin: 0.6rem 0 0; font: italic 600 1.1rem var(--font-heading); color: var(--primary-text) }
