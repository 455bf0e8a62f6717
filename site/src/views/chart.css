.chart { display: block; width: 100%; overflow: visible }
text { fill: var(--muted-foreground); font-size: 10px }
rect { fill: var(--mark) }

.rush { --mark: #ffffff0d }
.rule { --mark: #394147 }
.now { --mark: #fff }
.sold { --mark: var(--dish) }
.turned-away { --mark: var(--turned-away) }
.forecast { --mark: #68747d }
.cooking { --mark: #8d969c }
.keeps { --mark: color-mix(in srgb, var(--dish) 70%, transparent) }
.binned { --mark: var(--binned) }
.proposed { --mark: color-mix(in srgb, var(--dish) 16%, transparent); stroke: var(--dish); stroke-dasharray: 4 3 }

.legend { --dish: #f0a860; display: flex; flex-wrap: wrap; gap: 0.1rem 1.1rem; margin: 0; padding: 0 0.9rem; color: var(--muted-foreground); font-size: 0.75rem }
li { display: flex; align-items: center; gap: 0.35rem; margin: 0 }
i { width: 6px; height: 11px; background: var(--mark) }
i.proposed { width: 16px; border: 1px dashed var(--dish) }
i.keeps, i.binned { width: 18px; height: 5px; border-radius: 3px }
