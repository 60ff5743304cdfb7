.name { display: inline-flex; align-items: baseline; gap: 0.5rem; }
.ranges { color: var(--muted-foreground); white-space: normal; }
.strip { display: inline-flex; gap: 1px; width: 8rem; height: 0.7rem; }
.strip i { flex: 1; border-radius: 1px; background: var(--muted); }
.strip .counted { background: var(--tone); }
.actions { display: inline-flex; gap: 0.3rem; }
.actions button { margin-inline: 0; }
