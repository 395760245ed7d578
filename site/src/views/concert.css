.columns { align-items: stretch; gap: 1rem }
section { align-content: start }
input[type="number"] { max-width: 6rem }
fieldset { margin: 0 }
.days { display: grid; grid-template-columns: repeat(auto-fill, minmax(5.2rem, 1fr)); gap: 0.4rem }

dl { display: grid; grid-template-columns: repeat(3, 1fr); gap: 0.6rem; margin: 0 }
dt { color: var(--muted-foreground); font-weight: 400 }
dd { margin: 0; font: 600 1.6rem var(--font-heading) }
