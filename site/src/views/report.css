.report { display: grid; grid-template-columns: minmax(0, 1fr); gap: 1.5rem; padding-bottom: 2rem }
h2 { margin: 0 0 0.6rem; font: 700 1.35rem/1.2 var(--font-heading) }
.note { margin: 0 0 0.75rem; color: var(--muted-foreground) }

.result {
  display: grid;
  grid-template-columns: repeat(auto-fit, minmax(min(22rem, 100%), 1fr));
  align-items: center;
  gap: 1.25rem 3rem;
  padding: 1.25rem 1.5rem;
  border-radius: 12px;
  background: var(--panel);
}

.result h2 { font-size: 2.2rem; outline: none }
.totals { margin: 0 0 1rem; padding: 0; list-style: none; font-size: 1rem }
.totals li { margin: 0 }
.binned { color: var(--binned) }
.turned-away { color: var(--turned-away) }

.standings { display: grid; grid-template-columns: 1fr; gap: 0.8rem; margin: 0 }
.standings div { position: relative; display: flex; align-items: baseline; justify-content: space-between; padding-bottom: 0.8rem }
.standings dd { margin: 0; font: 700 1.3rem var(--font-heading) }
.standings i { position: absolute; inset: auto auto 0 0; height: 0.65rem; border-radius: 3px; background: #68747d }
.standings div:first-child i { background: var(--lamp) }

.slips { display: grid; grid-template-columns: repeat(auto-fit, minmax(15rem, 1fr)); gap: 1rem }
.slip { display: grid; grid-template-rows: auto auto 1fr; gap: 0.45rem }
.slip > * { margin: 0 }
.slip button { justify-self: start; border: 1.5px solid var(--ink); background: none; box-shadow: none; color: var(--ink) }
.slip button:hover { background: #efe4c9 }
.serial { color: var(--faded); font: 0.8rem var(--font-ticket); text-transform: uppercase }
h3 { display: flex; justify-content: space-between; font: 700 1.3rem var(--font-heading) }
h3 b { color: #b92d1e }
