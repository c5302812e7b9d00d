rect { fill: var(--tint) }
circle { fill: var(--card); stroke: var(--ink); stroke-width: 0.7; stroke-opacity: 0.6 }
.taken { fill: light-dark(var(--solid), var(--ink)); stroke: none }
