ul { margin: 0; padding: 0 }
li { display: flex; align-items: baseline; gap: 0.5rem; margin: 0 0 0.1rem }

/* The caretaker ticks these boxes with a pen. */
li::before { content: ""; flex: none; width: 0.75em; height: 0.75em; border: 1px solid; border-radius: 2px }

small { display: block; color: var(--muted-foreground) }
.helper { color: var(--alarm); font-weight: 600 }
