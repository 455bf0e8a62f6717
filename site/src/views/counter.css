.counter {
  display: grid;
  grid-template-columns: minmax(0, 1fr);
  gap: 0.25rem;
  padding: 0.35rem 0.9rem 0.25rem;
  border: 1.5px solid transparent;
  border-radius: 12px;
  background: var(--panel);
  transition: border-color 0.2s;
}

.counter.calling { border-color: var(--dish) }

header { display: flex; flex-wrap: wrap; align-items: baseline; gap: 0 0.7rem }
h2 { margin: 0; color: var(--dish); font: 700 1.2rem/1.3 var(--font-heading); letter-spacing: 0.04em; text-transform: uppercase }
p, figcaption, .tally { margin: 0; color: var(--muted-foreground); font-size: 0.75rem }

.tally { display: flex; flex-wrap: wrap; gap: 0 0.8rem; margin-inline-start: auto; padding: 0; list-style: none }
.tally li { margin: 0 }
.tally b { color: var(--foreground); font-size: 0.92rem; font-variant-numeric: tabular-nums }
.binned, .binned b { color: var(--binned) }
.turned-away, .turned-away b { color: var(--turned-away) }

.scene { display: grid; grid-template-columns: 9.5rem 18.5rem minmax(0, 1fr); gap: 0.4rem 0.6rem; min-height: 4.7rem }
figure { margin: 0 }
figcaption { line-height: 1.5; text-align: center; white-space: nowrap }

.appliance { display: grid; grid-template-rows: 1fr auto; padding: 0.3rem 0.35rem 0.05rem; border-radius: 8px; background: linear-gradient(#59636a, #394147) }
.appliance figcaption { color: #f1f3f4; white-space: normal; text-wrap: balance }
.window { display: grid; align-items: center; min-height: 3rem; padding: 0.2rem 0.35rem; border-radius: 5px; background: linear-gradient(115deg, #0c0f11 55%, #1a2024 55% 68%, #0c0f11 68%) }
.lit .window { background: radial-gradient(at 50% 120%, #ffb23d, #c9441a 60%, #6b1c0c); box-shadow: 0 0 14px #ff7a2a70 }
.fryer .window { border-radius: 2px 2px 12px 12px; background: linear-gradient(#0c0f11 22%, #4b3a12 22%, #2c220c) }

.fryer.lit .window {
  background: radial-gradient(circle, #ffe9a8 1.5px, #0000 2.5px) 0 0 / 13px 16px, radial-gradient(circle, #ffd766 1px, #0000 2px) 5px 0 / 19px 8px, #b9770f;
  animation: bubble 0.9s linear infinite;
}

/* The oldest tray is on the right, next to the hatch. */
.shelf { display: flex; flex-direction: row-reverse; align-items: end; gap: 0.5rem; padding: 0.3rem 0.6rem 0.05rem; border-top: 3px solid #394147; border-radius: 4px 4px 8px 8px; background: #14181b }
.shelf.stocked { border-color: var(--lamp); background: linear-gradient(#ffb23d45, #0000 75%), #14181b }
.shelf p { margin: auto }
.shelf figure { position: relative; width: calc(50% - 0.25rem) }
.shelf figcaption { color: var(--foreground); white-space: normal }
.shelf figcaption span { white-space: nowrap }
.more { display: grid; place-items: center; aspect-ratio: 128 / 40; margin-bottom: 5px; border: 1.5px dashed #8d969c; border-radius: 4px; color: var(--dish); font-size: 0.75rem; line-height: 1; text-align: center }
.selling { position: absolute; bottom: calc(100% - 2px); left: 50%; translate: -50%; padding: 0 0.4rem; border-radius: 4px; background: var(--lamp); color: #14181b; font-size: 0.68rem; line-height: 1.25; white-space: nowrap }
.freshness { height: 3px; margin-top: 2px; border-radius: 2px; background: var(--dish); transition: width 0.2s linear }
.going-off .freshness { background: var(--binned) }
.going-off figcaption { color: var(--binned); font-weight: 700 }

.hatch { align-self: end }
.hatch figcaption { border-top: 3px solid #394147; text-align: start }

@keyframes bubble { to { background-position: 0 -16px, 5px -32px, 0 0 } }

@media (max-width: 72rem) {
  .scene { grid-template-columns: minmax(0, 9.5fr) minmax(0, 18.5fr) minmax(12.5rem, 12fr) }
  .tally { margin-inline-start: 0; gap: 0 0.6rem }
}

@media (max-width: 36rem) {
  .scene { grid-template-columns: minmax(0, 1.1fr) minmax(0, 2fr) }
  .hatch { grid-column: 1 / -1 }
}
