.question { display: grid; gap: 0.5rem; animation: print 0.25s ease-out }
.question > * { margin: 0 }
.serial, dl { font: 0.8rem/1.55 var(--font-ticket) }
.serial, dl div { display: flex; justify-content: space-between; gap: 0.5rem }
.serial { color: var(--faded); text-transform: uppercase }
.question h2 { font: 700 1.3rem/1.25 var(--font-heading) }
dl { display: block; padding-block: 0.45rem; border-block: 1px dashed #b3a78f }
dt { color: var(--faded); font: inherit }
dd { margin: 0; font-weight: 700 }

/* There's room for the longest advice, so that the buttons stay put from one ticket to the next. */
.advice { min-height: 3lh; font-size: 0.9rem; line-height: 1.35 }

.answers { display: grid; gap: 0.4rem; margin-top: 0.3rem }

.answer {
  display: grid;
  grid-template-columns: auto 1fr auto;
  align-items: center;
  gap: 0 0.5rem;
  padding: 0.4rem 0.75rem;
  border: 1.5px solid var(--ink);
  border-radius: 8px;
  color: var(--ink);
  text-align: start;
  cursor: pointer;
  transition: opacity 0.15s;
}

.answer:hover { background: #efe4c9 }
.answer.advised { background: var(--ink); color: var(--paper) }
.answer.advised:hover { background: #443a2c }
.answer[aria-disabled="true"] { opacity: 0.3; cursor: default }
.answer.chosen { opacity: 0.85 }
.answer b { font: 700 1.15rem/1.25 var(--font-heading); letter-spacing: 0.04em; text-transform: uppercase }
.answer :global(kbd) { border-color: #8a7e68; color: inherit }
.outlook { grid-area: 2 / 1 / 3 / -1; font-size: 0.82rem }
.regret { grid-area: 1 / 3; font: 0.78rem var(--font-ticket) }
.advised .regret { color: var(--lamp); font-weight: 700 }

.stamp {
  position: absolute;
  inset: 5rem auto auto 50%;
  padding: 0 0.8rem;
  border: 4px double;
  border-radius: 8px;
  background: #fbf5e6e0;
  color: #b92d1e;
  font: 700 2.4rem/1.3 var(--font-heading);
  letter-spacing: 0.1em;
  text-transform: uppercase;
  translate: -50%;
  rotate: -9deg;
  animation: stamp 0.14s ease-in;
}

.glance { padding: 0.5rem 0.9rem 0.25rem; border-radius: 12px; background: var(--panel) }

.queue { display: grid; grid-template-columns: min-content 1fr; align-items: center; gap: 0.6rem; min-height: 3.1rem }
.queue h2 { margin: 0 }
.queue p { margin: 0; font-size: 0.85rem }
ol { display: grid; grid-template-columns: repeat(3, 1fr); gap: 0.4rem; margin: 0; padding: 0; list-style: none }
li { margin: 0; padding: 0.2rem; border-radius: 6px; background: var(--panel); font-size: 0.85rem; line-height: 1.35rem; text-align: center }
li b { color: var(--dish) }
li span { display: block; color: var(--muted-foreground) }

/* A tray to get ready is bold and boxed, so that it stands out without its color. */
li strong { display: block; border: 1px solid transparent; border-radius: 4px; background: var(--dish); color: var(--panel); font-weight: 700; line-height: calc(1.35rem - 2px) }

@media (max-width: 56rem) {
  .answers { grid-template-columns: repeat(3, 1fr) }
  .answer { align-content: start; min-height: 6.3rem; padding-inline: 0.5rem }
  .regret { grid-area: 2 / 1 / 3 / -1 }
  .outlook { grid-row: 3; line-height: 1.25 }
  .queue { grid-template-columns: 1fr; align-content: start; gap: 0.3rem }
}

@keyframes print { from { opacity: 0; translate: 0 -0.75rem } }
@keyframes stamp { from { opacity: 0; scale: 1.8 } }
