.part th { padding-top: 0.8rem; font: italic 600 1.1rem var(--font-heading); color: var(--primary-text) }
