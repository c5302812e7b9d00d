.date-list { display: grid; grid-template-columns: minmax(0, 1fr); gap: 0.4rem; font-size: 0.8rem; outline: none }
ul { margin: 0; padding: 0 }
li { display: flex; flex-wrap: wrap; align-items: center; gap: 0.15rem 0.4rem; margin: 0; padding: 0.3rem 0.6rem }
li > b { margin-right: auto; font-weight: 600 }
li > p, li > div { width: 100%; margin: 0; overflow-wrap: anywhere }

.misfits { display: grid; grid-template-columns: minmax(0, 1fr); gap: 0.4rem }
.misfits li { padding-right: 0; border-left: 3px solid var(--alarm) }
.misfits li > b { color: var(--alarm) }

.settled, .going { max-height: 14rem; overflow-y: auto; border: 1px solid var(--border); border-radius: 8px }
:is(.settled, .going) li + li { border-top: 1px solid var(--faint) }
.skipped { color: var(--muted-foreground) }
