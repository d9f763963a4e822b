.leaf {
  display: grid;
  grid-template-columns: minmax(0, 1fr);
  width: 100%;
  padding: 0.45rem 0.55rem 0.3rem;
  border-radius: 3px 10px 10px 3px;
  border-left: 4px solid var(--chord);
  background: var(--parchment);
  box-shadow: 0 3px 10px #0007;
  color: var(--ink);
  font-size: 1rem;
  font-weight: 400;
  line-height: 1.25;
  text-align: start;
}

.title { display: flex; align-items: center; gap: 0.35rem; }
.name { overflow: hidden; font-weight: 700; text-overflow: ellipsis; white-space: nowrap; }
.foot { display: flex; justify-content: space-between; align-items: baseline; font-size: 0.9em; }
.chord { color: var(--chord); }
.tags { color: var(--faded-ink); }

.sigil {
  flex: none;
  width: var(--sigil-size, 1.45rem);
  height: var(--sigil-size, 1.45rem);
  fill: none;
  stroke: var(--chord);
  stroke-width: var(--sigil-stroke, 2);
  stroke-linejoin: round;
}

.sigil polygon { fill: var(--chord); fill-opacity: 0.14; }
.sigil .dotted { stroke-dasharray: 0.6 2.3; opacity: 0.7; }
.sigil .star { fill: var(--chord); stroke: none; }
