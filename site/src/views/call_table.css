p { max-width: 46rem; margin: 0 }
.dish { color: var(--dish) }
.binned { color: var(--binned); font-weight: 700 }
.blamed-for { color: var(--turned-away); font-weight: 700 }
