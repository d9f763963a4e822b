.editor { width: min(54rem, 100vw - 1rem); max-width: none; }
form { display: grid; grid-template-columns: repeat(2, minmax(0, 1fr)); align-items: start; gap: 1rem 1.5rem; max-width: none; }
footer { grid-column: 1 / -1; flex-wrap: wrap; justify-content: end; }
.tear { margin-right: auto; color: var(--complaint); }

.paper { padding: 0.7rem 1rem; border-left: 5px solid var(--chord); border-radius: 3px 14px 14px 3px; background: var(--parchment); color: var(--ink); }
.paper :global(.staff) { width: 15rem; margin-inline: auto; }

.particulars { display: grid; gap: 1rem; }
.particulars .row { --gap: 1.5rem; }
.chords { display: grid; grid-template-columns: repeat(5, minmax(0, 1fr)); gap: 0.35rem; width: 100%; }
.chords button { padding-inline: 0; box-shadow: inset 0 -3px var(--chord); }
.chords [aria-pressed="true"] { background: var(--parchment); color: var(--chord); font-weight: 700; }

/* A fixed height keeps the dialog from moving under the pointer as these words change. */
.outlook { display: grid; align-content: start; gap: 0.5rem; height: 16rem; overflow-y: auto; padding-top: 0.8rem; border-top: 1px solid var(--edge); }
.outlook p { margin: 0; color: var(--mist); line-height: 1.35; }
.outlook b { color: var(--foreground); }
.outlook .complaint { color: var(--complaint); }

@media (max-width: 700px) {
  form { grid-template-columns: minmax(0, 1fr); }
  .outlook { height: auto; }
  footer .primary { flex-basis: 100%; }
}
