.verdict {
  --tone: var(--primary-text);
  padding: 0.55rem 0.7rem;
  background: color-mix(in srgb, var(--tone) 9%, transparent);
  border-radius: 8px;
  font-size: 0.8rem;
  overflow-wrap: anywhere;
}

.wont-fit { --tone: var(--alarm) }
.too-late { --tone: light-dark(#8f5200, #ffc266) }
.caution { color: var(--tone); font-weight: 600 }
h3 { display: flex; align-items: center; gap: 0.35rem; margin: 0; color: var(--tone); font: 600 0.85rem var(--font-sans) }
p { margin: 0.2rem 0 0 }
ul { margin: 0; padding: 0 }
li { display: flex; justify-content: space-between; gap: 0.5rem; margin-top: 0.2rem }
li b { font-weight: 500; white-space: nowrap }
