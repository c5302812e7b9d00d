.plan { padding: 0.4rem 0 0.6rem; background: var(--card); border: 1px solid var(--border); border-radius: 12px }

/* The slider lines up with the board's hours. */
.scrubber { display: grid; grid-template-columns: 2.2rem 5.8rem 1fr; align-items: center }
.scrubber button { justify-self: end }
.scrubber input { width: auto; min-width: 0; margin: 0 0.25rem 0 0 }
h2 { margin: 0; font: 600 0.8rem var(--font-sans); font-variant-numeric: tabular-nums }

.halls { display: flex; flex-wrap: wrap; gap: 0.6rem 1rem; padding: 0.3rem 0.75rem 0 }
figure { flex: var(--parts) 1 calc(var(--parts) * 6rem); min-width: 0; max-width: calc(var(--parts) * 15rem); margin: 0 }
figure svg { display: block; width: 100%; border-radius: 2px; outline: 2px solid var(--muted-foreground) }
figcaption { display: flex; margin-top: 0.35rem; font-size: 0.78rem; line-height: 1.25; text-align: center }
figcaption div { display: grid; align-content: start; flex: var(--parts) 1 0; min-width: 0 }
figcaption b { color: var(--foreground); font-weight: 600; overflow-wrap: anywhere }
figcaption small { font-size: 0.72rem }
small { overflow: hidden; text-overflow: ellipsis; white-space: nowrap }

@media (width < 40rem) { figcaption { font-size: 0.68rem } }

.floor { fill: transparent; transition: fill 0.3s }
.in-use .floor, .resetting .floor { fill: var(--wash) }
.resetting .floor { stroke: var(--tint); stroke-width: 10; stroke-dasharray: 4 }
.space:not(.in-use, .resetting) { --tint: var(--border); --ink: var(--muted-foreground) }

/* The wall is one zigzag, which is stretched across the hall or squeezed against its side. */
.wall {
  fill: none;
  stroke: var(--foreground);
  stroke-width: 2;
  stroke-linejoin: round;
  vector-effect: non-scaling-stroke;
  transform: scale(0.25, 1);
}

.wall.open { stroke-width: 1.2; transform: scale(1, 0.11) }

@media (prefers-reduced-motion: no-preference) {
  .wall { transition: transform 0.45s ease-in-out }
  .space { animation: appear 0.45s }
}

@keyframes appear { from { opacity: 0.1 } }
