/* A refusal stays in sight beside Save, however far the form has been scrolled. */
footer { position: sticky; bottom: -1.5rem; flex-wrap: wrap; margin-block: 0 -1.5rem; padding-bottom: 1.25rem; background: var(--popover); }
.alert { flex: 1 0 100%; margin: 0; }
