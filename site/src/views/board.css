.board {
  --names: 8.5rem;
  overflow-x: auto;
  background: var(--card);
  border: 1px solid var(--border);
  border-radius: 12px;
  user-select: none;
  isolation: isolate;
  scroll-padding-left: var(--names);
}

.rows { position: relative; min-width: 54rem }
.hall-rows { border-top: 2px solid var(--border) }
.room-row { display: grid; grid-template-columns: var(--names) 1fr; min-height: 2.9rem }
.room-row + .room-row { border-top: 1px solid var(--faint) }
.axis { min-height: 1.8rem }

.room-name {
  position: sticky;
  left: 0;
  z-index: 4;
  display: grid;
  grid-template-columns: auto 1fr;
  align-content: center;
  align-items: center;
  gap: 0 0.4rem;
  padding: 0.25rem 0.4rem 0.25rem 0.75rem;
  background: var(--card);
  line-height: 1.25;
}

/* Two names may differ only at their ends, so a long one wraps, and makes its row taller. */
.room-name b { grid-column: span 2; font-weight: 600; white-space: normal; overflow-wrap: anywhere }
.room-name small { color: var(--muted-foreground); font-size: 0.72rem }
b, small, .shade span { overflow: hidden; text-overflow: ellipsis; white-space: nowrap }

.footprint { display: flex; gap: 1px }
.footprint i { width: 7px; height: 9px; border-radius: 1px; background: var(--border) }
.footprint .used { background: var(--primary-text) }

.hours { display: flex; align-items: center; color: var(--muted-foreground); font-size: 0.72rem }
.hours span { flex: 1; padding-left: 0.25rem; border-left: 1px solid var(--border) }

/* There's a line for each of the day's 14 hours. */
.track {
  position: relative;
  background: linear-gradient(to right, var(--faint) 1px, transparent 0) 0 0 / calc(100% / 14);
}

.span { position: absolute; top: 4px; bottom: 4px; container-type: inline-size }

.shade {
  top: 0;
  bottom: 0;
  display: grid;
  align-items: center;
  padding: 0 min(3px, 0.2%);
  background: var(--shade);
  color: var(--muted-foreground);
  font-size: 0.7rem;
  text-align: center;
}

.reset {
  display: grid;
  place-items: center;
  background: var(--stripes);
  border-radius: 6px 0 0 6px;
  color: var(--ink);
  font-size: 0.7rem;
  font-weight: 700;
}

@container (width < 0.78rem) { .reset span { opacity: 0 } }

.block button {
  display: grid;
  grid-template-columns: minmax(0, 1fr);
  align-content: center;
  gap: 0;
  width: 100%;
  height: 100%;
  min-height: 0;
  padding: 0 min(0.4rem, 10cqw);
  background: var(--solid);
  border-radius: 6px;
  color: white;
  font-size: 0.76rem;
  line-height: 1.25;
  text-align: start;
}

.reset + .block button { border-radius: 0 6px 6px 0 }
.setup button { background: var(--card); border: 1px solid var(--solid); color: var(--ink) }
.block b { font-weight: 600 }
.block small { color: inherit; font-size: 0.68rem }
.block .repeats { display: inline; width: 1em; height: 1em; margin-right: 0.2em; vertical-align: -0.12em; stroke-width: 3 }

/* A setup is seldom wide enough for words, so one outline makes a shape of it and its resetting. */
.reset:has(+ .setup) { border: 1px solid var(--solid); border-right: 0 }

@container (width < 2.5rem) {
  .block.setup button { padding: 0; border-radius: 0 3px 3px 0 }
  .setup button > * { display: none }
}

.track { cursor: crosshair }
.reset, .block button { cursor: grab }
.grip { position: absolute; inset-block: 0; width: min(7px, 25%); cursor: ew-resize }
.grip:hover { background: #fff5 }
.from { left: 0 }
.until { right: 0 }

.flag {
  position: absolute;
  right: -4px;
  bottom: calc(100% + 6px);
  padding: 0 0.35rem;
  background: var(--foreground);
  border-radius: 4px;
  color: var(--background);
  font-size: 0.7rem;
  white-space: nowrap;
  pointer-events: none;
}

/* A finger scrolls the board, and only drags the booking that's open. */
.block.trial * { touch-action: none }
.trial { z-index: 2 }
.trial button { box-shadow: 0 0 0 2px var(--card), 0 0 0 4px var(--ink), 0 6px 14px #0005 }
.refused { opacity: 0.85 }

.markers { position: absolute; inset: 0 0 0 var(--names); pointer-events: none }
.markers div { position: absolute; top: 1.8rem; bottom: 0 }
.now { border-left: 1px solid var(--alarm) }
.now::before { content: ""; position: absolute; margin: -4px; width: 7px; height: 7px; border-radius: 50%; background: var(--alarm) }
.playhead { border-left: 1px dashed var(--primary-text) }

@media (width < 40rem) {
  .board { --names: 7rem }
  .room-name b { font-size: 0.75rem }
}
