.editor { display: grid; grid-template-columns: minmax(0, 1fr); gap: 0.65rem }
header { display: flex; align-items: center; justify-content: space-between }
header input { width: auto }
.what, .where { display: grid; gap: 0.4rem }
.what { grid-template-columns: minmax(0, 1fr) 5.4rem }
.where { grid-template-columns: minmax(0, 1fr) 5.4rem 5.4rem }
.setup-title { margin: 0; font-weight: 600; overflow-wrap: anywhere }
.remove { margin-right: auto }
.wide { width: 100% }

/* A control that takes the focus scrolls clear of the footer. */
.editor :global(:is(input, select, button)) { scroll-margin-bottom: 8rem }

footer {
  position: sticky;
  bottom: -1rem;
  display: flex;
  flex-wrap: wrap;
  justify-content: end;
  gap: 0.4rem;
  margin: 0 0 -1rem;
  padding: 0.4rem 0 1rem;
  background: var(--card);
}
