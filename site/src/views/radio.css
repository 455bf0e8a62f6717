.news { max-height: max(7.5rem, 100dvh - 42.7rem); overflow-y: auto; scrollbar-width: thin }
p { display: flex; gap: 0.6rem; margin: 0 0 0.3rem; color: var(--muted-foreground); font-size: 0.82rem; line-height: 1.3; animation: arrive 0.6s }
p:first-child { color: var(--foreground) }
p.tip { color: var(--lamp) }
time { flex: none; font-variant-numeric: tabular-nums; font-weight: 700 }

@keyframes arrive { from { opacity: 0 } }
