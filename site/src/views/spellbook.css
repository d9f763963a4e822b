.spellbook { container-type: inline-size; width: min(100%, 33rem); margin-inline: auto; transform-origin: 50% 100%; }
.dancing { animation: sway calc(12 * var(--eighth)) ease-in-out infinite; }

.cover {
  position: relative;
  padding: 1.6cqi 3.6cqi 3.2cqi;
  border-radius: 2.2cqi;
  background: linear-gradient(90deg, #6d2137, #55182b 46%, #2d0c17 50%, #55182b 54%, #6d2137);
  box-shadow: inset 0 0 0 0.7cqi #642034, inset 0 0 0 0.9cqi #d9aa5399, 0 1.2rem 2rem -0.4rem #000c;
  animation: tremble 0.16s linear infinite;
}

.spread { position: relative; height: 48cqi; perspective: 260cqi; }
.folio, .turning, .flicked { position: absolute; top: 0; left: 50%; width: 50%; height: 100%; }

.left {
  left: 0;
  border-radius: 1cqi 9cqi 0 1cqi / 1cqi 2cqi 0 1cqi;
  background: linear-gradient(270deg, #5c3d1a77, transparent 13%), var(--parchment);
  box-shadow: -0.5cqi 0.4cqi #c8b080, -1cqi 0.8cqi #e4d3a8, -1.5cqi 1.2cqi #ad9263;
}

.right, .flicked {
  border-radius: 9cqi 1cqi 1cqi 0 / 2cqi 1cqi 1cqi 0;
  background: linear-gradient(90deg, #5c3d1a55, transparent 11%), var(--parchment);
}

.right { box-shadow: 0.5cqi 0.4cqi #c8b080, 1cqi 0.8cqi #e4d3a8, 1.5cqi 1.2cqi #ad9263; }

.writing {
  --sigil-size: 14cqi;
  --sigil-stroke: 0.9;
  display: grid;
  grid-template-columns: minmax(0, 1fr);
  justify-items: center;
  align-content: space-between;
  height: 100%;
  padding: 2.6cqi 4.4cqi 2cqi;
  color: var(--ink);
  font-size: max(2.9cqi, 0.7rem);
  line-height: 1.2;
}

.apology {
  position: absolute;
  inset: 0;
  display: grid;
  grid-template-columns: 1fr 1fr;
  place-items: center;
  margin: 0;
  color: var(--faded-ink);
  font-size: 4.2cqi;
  font-style: italic;
}

.corners { position: absolute; inset: 2.8cqi 4.4cqi auto; display: flex; justify-content: space-between; }
.corners, .join { color: var(--faded-ink); white-space: nowrap; }
.corners b { color: var(--chord); }

strong {
  max-width: 100%;
  overflow: hidden;
  font-size: 5cqi;
  font-variant: small-caps;
  text-overflow: ellipsis;
  white-space: nowrap;
}

.sounding :global(.sigil) { border-radius: 50%; background: #ffd96b88; box-shadow: 0 0 4cqi 1cqi #ffc53d; }

/* The synthesizer plays 150 ms after it's asked to, and the notes flare as they're heard. */
.sounding :global(.note) { animation: flare calc(4 * var(--eighth)) calc(var(--start) * var(--eighth) + 150ms); }

.turn { position: absolute; inset: 0; perspective: 260cqi; opacity: 0; animation: linger 0.45s; }
.turning { transform-origin: left; transform-style: preserve-3d; animation: turn-over 0.45s ease-out forwards; }
.turning .folio { left: 0; width: 100%; box-shadow: none; backface-visibility: hidden; }
.turning .left { transform: rotateY(180deg); }

.flicked {
  opacity: 0;
  box-shadow: 0 0 2cqi #3a241066;
  transform-origin: left;
  animation: turn-over 0.5s ease-in-out, linger 0.5s;
  animation-delay: calc(var(--order) * 45ms);
}

@keyframes turn-over { to { transform: rotateY(-180deg); } }
@keyframes linger { from, to { opacity: 1; } }
@keyframes flare { from, 40% { color: #d6340f; } }
@keyframes sway { 25% { rotate: -1.6deg; } 75% { rotate: 1.6deg; } }

/* Squaring keeps a mildly nervous book still enough to read. */
@keyframes tremble {
  33% { translate: calc(var(--tremble) * var(--tremble) * 1.6px) 0; }
  66% { translate: 0 calc(var(--tremble) * var(--tremble) * 1.2px); }
}
