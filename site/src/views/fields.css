fieldset { display: flex; flex-wrap: wrap; gap: 0.25rem; min-width: 0; margin: 0; padding: 0; border: 0 }
legend { margin-bottom: 0.2rem; padding: 0; font-size: 0.78rem; font-weight: 500 }

.choice {
  position: relative;
  display: flex;
  flex: auto;
  align-items: center;
  justify-content: center;
  gap: 0.1rem;
  margin: 0;
  padding: 0.35rem 0.1rem;
  border: 1px solid var(--border);
  border-radius: 8px;
  font-size: 0.68rem;
  line-height: 1.2;
  white-space: nowrap;
}

/* The real control covers its tile unseen, so it takes the clicks and the focus. */
.choice input { position: absolute; inset: 0; width: 100%; height: 100%; margin: 0; opacity: 0; cursor: pointer }
.choice:has(:focus-visible) { outline: 2px solid var(--ring); outline-offset: 1px }

.choice:has(:checked) {
  background: var(--wash, color-mix(in srgb, var(--primary) 10%, transparent));
  border-color: var(--ink, var(--primary-text));
  color: var(--ink, var(--primary-text));
}

.layouts .choice { flex: 1; flex-direction: column }
.layouts b { font-size: 0.8rem }
.too-few b { color: var(--alarm); font-weight: 400 }

.scope { flex: 1 0 100% }
.scope .choice { gap: 0.3rem; font-size: 0.78rem }
