.ranking { display: grid; grid-template-columns: minmax(0, 1fr); margin: 0 -0.5rem; padding: 0.5rem 0 0; border-top: 1px solid var(--border); list-style: none; max-height: 17rem; overflow-y: auto; }
.ranking li { margin: 0; }

.choice { display: flex; align-items: center; gap: 0.5rem; width: 100%; padding: 0.22rem 0.5rem; border-radius: var(--radius); text-align: start; outline-offset: -2px; }
.choice:hover, .choice[aria-pressed=true] { background: var(--muted); }
.choice[aria-pressed=true] .who { font-weight: 600; }
.who { flex: 1; min-width: 0; overflow: hidden; text-overflow: ellipsis; white-space: nowrap; }
.summary { display: inline-flex; align-items: center; gap: 0.3rem; color: var(--muted-foreground); white-space: nowrap; }
.summary.reaches { color: var(--within); font-weight: 600; }

/* It has room for three lines, so the ranking stays under the pointer as the words change. */
.verdict { display: flex; align-items: center; min-height: 3lh; padding-inline-start: 0.7rem; border-inline-start: 3px solid var(--within); }
.verdict.out-of-reach { border-color: var(--over); }

/* The slider's thumb runs along the drawing's own axis. */
.slider { display: grid; gap: 0.3rem; margin-top: -0.75rem; }
.slider input { width: 100%; margin: 0; }
.readout { display: flex; justify-content: space-between; align-items: center; gap: 1rem; }
.takes { display: grid; }
.takes small { min-height: 2lh; color: var(--muted-foreground); }
.has-meeting .takes small { min-height: 3lh; }
output { color: var(--within); font-size: 1.3rem; font-weight: 600; font-variant-numeric: tabular-nums; white-space: nowrap; }
output.over { color: var(--over); }
