@import "stet/look";

@palette { color: #1f6f63; gray: warm }

:root {
  --paper: light-dark(#f6f3ec, #141312);
  --faint: color-mix(in srgb, var(--border) 55%, transparent);
  --shade: light-dark(#5c503c24, #ffffff1c);
  --alarm: light-dark(#c62f2f, #ff8a80);
  --font-heading: Charter, "Iowan Old Style", Georgia, serif;
}

/* Each layout has a color, which it keeps on the board, the floor plan and the form. */
[data-layout="theatre"] { --hue: 255 }
[data-layout="classroom"] { --hue: 150 }
[data-layout="cabaret"] { --hue: 335 }
[data-layout="boardroom"] { --hue: 60 }
[data-layout="u_shape"] { --hue: 205 }
[data-layout].refused { --hue: 25; --solid: #c62f2f }

[data-layout] {
  --solid: oklch(51% 0.115 var(--hue));
  --ink: light-dark(oklch(36% 0.1 var(--hue)), oklch(88% 0.07 var(--hue)));
  --wash: light-dark(oklch(95% 0.025 var(--hue)), oklch(28% 0.04 var(--hue)));
  --tint: light-dark(oklch(85% 0.06 var(--hue)), oklch(40% 0.07 var(--hue)));
  --stripes: repeating-linear-gradient(135deg, var(--wash) 0 3px, var(--tint) 3px 6px);
}

@media screen { html, body { background: var(--paper) } }

.app { max-width: 120rem; margin: 0 auto; padding: 0 1rem 1rem }
.top-bar { display: flex; flex-wrap: wrap; align-items: center; gap: 0.5rem 1.5rem; padding: 0.7rem 0 }
.top-bar h1 { display: flex; align-items: center; gap: 0.5rem; margin: 0; font-size: 1.3rem }
.top-bar h1 svg { color: var(--primary-text) }
.screen { margin: 0; padding: 0 }
.tools { display: flex; align-items: center; gap: 0.25rem; margin-left: auto }
.diary-menu { display: grid; gap: 0.25rem }
.diary-menu button { justify-content: start }
.toasts { --toasts-inset: auto auto 1rem 1rem }
.day-picker { display: flex; align-items: center; gap: 0.25rem }
.day-picker input { width: auto }
.weekday { width: 2.3rem; font-weight: 600 }

.workspace, .boards { display: grid; grid-template-columns: minmax(0, 1fr); align-items: start; gap: 0.75rem }
.side-panel { padding: 1rem; background: var(--card); border: 1px solid var(--border); border-radius: 12px; outline: none }
.side-panel h2 { margin: 0; font-size: 1.15rem }

/* In one column, the form comes straight after the board, and the floor plan goes last. */
@media (width < 60rem) {
  .boards { display: contents }
  .plan { order: 1 }
}

@media (width < 40rem) {
  .top-bar { column-gap: 0.5rem }
  .day-picker { order: 1; width: 100% }
}

@media (width >= 60rem) {
  .workspace { grid-template-columns: minmax(0, 1fr) 23rem }
  .side-panel { position: sticky; top: 0.5rem; max-height: calc(100dvh - 4.5rem); overflow-y: auto }
}

:where(.compact label) { gap: 0.2rem; font-size: 0.78rem }

.sheet { display: grid; grid-template-columns: minmax(0, 1fr); gap: 1rem }
.sheet > header { display: flex; flex-wrap: wrap; align-items: center; justify-content: space-between; gap: 0.5rem }
.sheet h2 { margin: 0; font-size: 1.3rem }
.setup-list td { vertical-align: top }
.sheet h3 { margin: 0; font-size: 1.05rem }
.sheet table, .sheet tr { --background: var(--card); --row-background: var(--card) }

@media (width >= 48rem) { .setup-list td { padding-block: 0.6rem } }

@media screen {
  .sheet {
    max-width: 62rem;
    margin: 0 auto 0.75rem;
    padding: clamp(1rem, 2vw, 1.5rem);
    background: var(--card);
    border: 1px solid var(--border);
    border-radius: 12px;
  }

  .paper-only { display: none }
}

@media print {
  .top-bar, .screen-only { display: none }
  html, body { background: white }
  .setup-list .data-table { margin-inline: 0; padding-inline: 0 }
  .setup-list td { min-width: 0; padding-block: 0.3rem; font-size: 9pt }
  .setup-list td.wrap { overflow-wrap: anywhere }
  .setup-list td small { font-size: 8pt }
  .app { padding: 0 }
  .setup-list tr { break-inside: avoid }
}
