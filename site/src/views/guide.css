.guide { display: grid; gap: 1rem; font-size: 0.85rem }
p { margin: 0 }
ul { display: grid; gap: 0.7rem; margin: 0; padding: 1rem 0 0; border-top: 1px solid var(--border) }
li { display: grid; grid-template-columns: 2.2rem 1fr; align-items: center; gap: 0.7rem; margin: 0 }
b { font-weight: 600 }
i { display: grid; place-items: center; height: 1.8rem; border-radius: 6px; font: 700 0.7rem var(--font-sans) }
.sample { display: grid; justify-items: start; gap: 0.6rem; padding: 0.8rem; background: var(--paper); border-radius: 8px }
.booked { background: var(--solid); color: white }
.resetting { background: var(--stripes); color: var(--ink) }
.setup { border: 1px solid var(--solid) }
.shaded { background: var(--shade) }

@media (pointer: coarse) { .for-mice { display: none } }
@media not (pointer: coarse) { .for-fingers { display: none } }
