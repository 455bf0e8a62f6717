:global(dialog.kitchen-form) { width: min(58rem, 100vw - 1.5rem); max-width: none }
h2 { outline: none }
p { margin: 0 }
.dishes { display: grid; grid-template-columns: repeat(auto-fit, minmax(min(16rem, 100%), 1fr)); gap: 1rem 1.75rem }
fieldset { display: grid; grid-template-columns: repeat(2, minmax(0, 1fr)); align-content: start; align-items: start; gap: 0.6rem; min-width: 0; margin: 0 }
legend { color: var(--dish); font: 700 1.2rem/1.3 var(--font-heading); letter-spacing: 0.04em; text-transform: uppercase }
input { width: 100%; min-width: 0 }
.input:has([aria-invalid="true"]) { border-color: var(--turned-away) }
.input span { white-space: nowrap }
