ul { display: grid; gap: 0.7rem; margin: 0.7rem 0 1.8rem; padding: 0; list-style: none; }
li { margin: 0; }
.usable { grid-template-columns: repeat(auto-fill, minmax(8.2rem, 1fr)); }
.wallflowers { grid-template-columns: repeat(auto-fill, minmax(min(24rem, 100%), 1fr)); }

.wallflowers li {
  display: grid;
  grid-template-columns: 8.5rem minmax(0, 1fr);
  align-items: start;
  gap: 0.9rem;
  padding: 0.7rem;
  border: 1px dashed var(--edge);
  border-radius: 0.8rem;
}

.wallflowers :global(.leaf) { rotate: -2deg; filter: saturate(0.4) brightness(0.85); }
.wallflowers p { margin: 0 0 0.4rem; color: var(--mist); line-height: 1.35; }
.wallflowers .small { max-width: 100%; margin-bottom: 0.4rem; white-space: normal; }
.missing-tag { margin: 0; color: var(--complaint); font-weight: 700; }
.wallflowers b { display: block; color: var(--complaint); }

.misfit :global(.leaf) { filter: saturate(0.4) brightness(0.85); }
.misfit small { display: block; color: var(--complaint); font-style: italic; text-align: center; }

.page { display: block; width: 100%; transition: translate 0.15s, opacity 0.3s 0.15s; }
.faded { opacity: 0.3; }
.page:hover { translate: 0 -3px; }

.blank {
  display: grid;
  place-content: center;
  justify-items: center;
  gap: 0.3rem;
  width: 100%;
  height: 100%;
  min-height: 6.2rem;
  border: 1px dashed var(--gold);
  border-radius: 3px 10px 10px 3px;
  color: var(--gold);
}

.blank:hover { background: var(--muted); }
