svg { display: block; width: 100% }
.tray rect { fill: #14171acc; stroke: #8d969c; stroke-width: 1.5 }
.tray path { fill: var(--dish) }

.crowd { height: 3.1rem }
.fan { stroke: var(--panel); stroke-width: 0.8 }
.fan > * { animation: step-up 0.18s ease-out }
.coat { fill: #4a6583 }
.face { fill: #e9bd98 }
.wool { fill: #eef1ee }
.food { fill: var(--dish) }
.kit-1 .coat { fill: #5a6068 }
.kit-1 .face { fill: #9a6644 }
.kit-1 .wool { fill: #3fa564 }
.kit-2 .coat { fill: #2f6b4a }
.kit-2 .face { fill: #c99468 }
.hungry .coat { fill: #8c3a48 }
.hungry .wool { fill: var(--turned-away) }

@keyframes step-up { from { translate: 8px 0 } }
