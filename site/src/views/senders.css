h3 { margin: 0.6rem 0; font: 600 1.1rem var(--font-heading) }
span { overflow-wrap: anywhere }
