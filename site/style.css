@import "stet/look";

/* The green of a laboratory instrument, on warm paper. */
@palette { color: #1d6a58; gray: warm }

:root {
  --radius: 6px;
  --font-heading: "Iowan Old Style", Charter, Georgia, "Liberation Serif", serif;
  --paper: light-dark(#f5f2ea, #141513);
  --sheet: light-dark(#fffefb, #1d1f1c);
  --background: var(--sheet);
  --over: light-dark(#b3371f, #ff9478);
  --to-check: light-dark(#8a5200, #f0b95c);
  --within: light-dark(#1d6a58, #74d0b5);
}

html, body { background: var(--paper); }

.page { display: grid; grid-template-columns: minmax(0, 1fr); gap: 1rem; max-width: 86rem; margin: 0 auto; padding: 1rem 1.5rem 3rem; }

.panel {
  display: grid;
  grid-template-columns: minmax(0, 1fr);
  align-content: start;
  gap: 0.75rem;
  padding: 1.1rem 1.25rem;
  border: 1px solid var(--border);
  border-radius: 10px;
  background: var(--sheet);
}

.panel h2 { margin: 0; font-family: var(--font-heading); font-size: 1.35rem; }
.panel > header { display: flex; flex-wrap: wrap; align-items: center; justify-content: space-between; gap: 0.5rem; }
.panel p { margin: 0; }

.welcome { justify-items: center; padding-block: 5rem; text-align: center; }
.welcome p { max-width: 34rem; }

.modes { margin-top: -0.75rem; }
.panels, .pair { display: grid; grid-template-columns: minmax(0, 1fr); gap: 1rem; margin: 0; padding: 0; }

@media (min-width: 78rem) {
  .pair:has(> .panel + .panel) { grid-template-columns: minmax(0, 1fr) 25rem; }
}

/* The tables are dense enough to be seen beside the chart. */
@media print, (min-width: 48rem) {
  .panel td { height: auto; padding-block: 0.45rem; }
  .panel :is(td, th):not(:first-child) { padding-inline-start: 0.25rem; }
}

dialog h2 { font-family: var(--font-heading); overflow-wrap: anywhere; }
dialog form { max-width: none; gap: 0.7rem; }
dialog.wide-dialog { width: 46rem; max-width: calc(100vw - 1rem); }
dialog.wider-dialog { width: 54rem; max-width: calc(100vw - 1rem); }
.hint { margin: 0; color: var(--muted-foreground); font-size: 0.85rem; }
.panel .to-check { color: var(--to-check); font-weight: 700; }

.tone-0 { --tone: #2a7f6b; }
.tone-1 { --tone: #8fc4ae; }
.tone-2 { --tone: #e0a030; }
.tone-3 { --tone: #ecd394; }
.tone-4 { --tone: #9a8f80; }
.tone-5 { --tone: #8463a8; }
.tone-6 { --tone: #8db8de; }
.tone-7 { --tone: #35679f; }
.tone-8 { --tone: #d9795c; }
.tone-9 { --tone: #a3b043; }
.tone-10 { --tone: #d795b8; }
.tone-11 { --tone: #7a5237; }

.swatch { display: inline-block; flex: none; width: 0.7rem; height: 0.7rem; border-radius: 2px; background-color: var(--tone); }

/* Hatching always stands for a correlation. */
.hatched {
  --tone: transparent !important;
  background-image: repeating-linear-gradient(135deg, var(--muted-foreground) 0 1px, transparent 1px 3.5px);
}

@media (max-width: 40rem) {
  .page { padding-inline: 0.6rem; }
  .panel { padding-inline: 0.75rem; }
}

@media print {
  html, body { background: none; }
  .page, .panels { display: block; padding: 0; }
  .modes { display: none; }
  .panel { display: block; padding: 1rem 0; border: 0; background: none; print-color-adjust: exact; }
  .page .panel > * + * { margin-top: 0.75rem; }
  .panel :is(td, th) { padding-block: 0.15rem; font-size: 8.5pt; }
}
