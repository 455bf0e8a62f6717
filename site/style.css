@import "stet/look";

@palette { color: #f2b134; gray: neutral }

:root {
  --font-heading: "Avenir Next Condensed", "Roboto Condensed", "Arial Narrow", "Liberation Sans Narrow", sans-serif-condensed, sans-serif;
  --font-ticket: ui-monospace, Menlo, Consolas, "Liberation Mono", monospace;
  --panel: #1c2125;
  --lamp: #ffc24b;
  --turned-away: #ff6378;
  --binned: #b4a0f5;
}

.dish-pies { --dish: #f0a860 }
.dish-wings { --dish: #6fd0b4 }
.dish-chips { --dish: #f3dc62 }

.page { display: grid; grid-template-columns: minmax(0, 1fr); gap: 0.75rem; max-width: 84rem; margin-inline: auto; padding: 0.5rem 1.25rem }

.masthead { display: flex; align-items: center; gap: 1rem }
.masthead h1 { display: flex; align-items: center; gap: 0.5rem; margin: 0; font-size: 1.45rem; font-weight: 700; white-space: nowrap }
.masthead h1 svg { color: var(--lamp) }
.masthead > p { margin: 0; color: var(--muted-foreground) }
.tools { display: flex; align-items: center; gap: 0.25rem; margin-inline-start: auto; white-space: nowrap }

.service { display: grid; grid-template-columns: 22rem minmax(0, 1fr); align-items: start; gap: 0.75rem 1rem }
.pass { display: grid; gap: 0.75rem }
.counters { display: grid; grid-template-columns: minmax(0, 1fr); gap: 0.45rem }

.paper {
  --paper: #fbf5e6;
  --ink: #241e16;
  --faded: #665b4a;
  position: relative;
  padding: 0.8rem 1.1rem 1.4rem;
  border-top: 7px solid #8d969c;
  border-radius: 4px 4px 0 0;
  background: var(--paper);
  color: var(--ink);
  /* This cuts the torn edge along the bottom. */
  mask: conic-gradient(from -45deg at bottom, #0000, #000 1deg 89deg, #0000 90deg) 50% / 14px 100%;
}

.paper mark { padding: 0 0.25em; border-radius: 3px; background: var(--dish); color: inherit; white-space: nowrap }

.toast { overflow-wrap: anywhere }

.caption {
  margin: 0 0 0.3rem;
  color: var(--muted-foreground);
  font: 600 0.72rem var(--font-sans);
  letter-spacing: 0.08em;
  text-transform: uppercase;
}

@media (max-width: 78rem) {
  .masthead > p { display: none }
}

@media (max-width: 56rem) {
  .page { padding-inline: 0.75rem }
  .masthead { flex-wrap: wrap; gap: 0 0.25rem }
  .masthead h1 { font-size: 1.15rem }
  .tools { flex-wrap: wrap; justify-content: end; gap: 0 }
  .tools .badge + .badge { margin-inline-start: 0.25rem }
  .tools button { padding-inline: 0.5rem }
  .tools button span { position: absolute; width: 1px; overflow: hidden; clip-path: inset(50%) }
  .service { grid-template-columns: minmax(0, 1fr) }
}

@media (prefers-reduced-motion: reduce) {
  * { animation: none !important; transition: none !important }
}
