.hall-form { width: min(36rem, 100vw - 1rem); max-width: none }
form, .part { display: grid; grid-template-columns: minmax(0, 1fr); gap: 0.6rem }
h2, p { margin: 0 }
.part { padding: 0.7rem; border: 1px solid var(--border); border-radius: 8px }
.names { display: grid; grid-template-columns: 1fr 1fr; align-items: end; gap: 0.4rem }
.seats { display: grid; grid-template-columns: repeat(auto-fit, minmax(4.5rem, 1fr)); gap: 0.4rem }
.seats small { grid-column: 1 / -1 }

.fold { display: flex; align-items: center; gap: 0.5rem; color: var(--primary-text); font-size: 0.75rem }
.fold::before, .fold::after { content: ""; flex: 1; border-top: 2px dashed }
