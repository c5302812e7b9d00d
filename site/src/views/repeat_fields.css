.repeat { display: grid; grid-template-columns: minmax(0, 1fr); grid-auto-flow: column; grid-auto-columns: 9rem; gap: 0.4rem }
