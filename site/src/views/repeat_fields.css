.repeat { display: grid; grid-template-columns: minmax(0, 1fr); grid-auto-flow: column; grid-auto-columns: 9rem; gap: 0.4rem }
.pattern { display: flex; align-items: center; gap: 0.4rem; margin: 0; font-size: 0.85rem; font-weight: 600 }
details { margin: 0; padding: 0; border: 0; font-size: 0.8rem }
summary { padding: 0.2rem 0 }
.series-dates { display: flex; flex-wrap: wrap; gap: 0.25rem; max-height: 8.5rem; margin: 0; padding: 2px; overflow-y: auto }
.series-dates button { font-size: 0.75rem }
.series-dates [aria-current="date"] { background: var(--primary); color: var(--primary-foreground); opacity: 1 }
