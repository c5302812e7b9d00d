h3 { margin: 0; font: 500 0.78rem var(--font-sans) }
.no-offers { margin: 0.25rem 0 0; font-size: 0.8rem }

.offer {
  display: grid;
  grid-template-columns: minmax(0, 1fr) 4.7rem 5rem 3.2rem;
  align-items: center;
  gap: 0.25rem;
  width: 100%;
  min-height: 1.9rem;
  margin-top: 0.25rem;
  padding: 0.2rem 0.55rem;
  border: 1px solid var(--border);
  border-radius: 8px;
  font-size: 0.78rem;
  text-align: start;
  overflow-wrap: anywhere;
}

.offer:hover { background: var(--accent); border-color: var(--primary-text) }
.offer b { color: var(--primary-text); font-weight: 600 }
.offer small { color: var(--muted-foreground); font-size: 0.7rem; text-align: end }

@media (pointer: coarse) { .offer { min-height: 2.6rem } }
