.note-grid {
  display: grid;
  grid-template-columns: 2.1rem repeat(6, minmax(0, 1fr));
  align-items: center;
  gap: 2px;
  color: var(--faded-ink);
  font-size: 0.85rem;
}

.beat { text-align: center; }
button { height: 1.5rem; min-height: 0; min-width: 0; border-radius: 4px; background-color: #5c3d1a14; outline-color: var(--ink); }
.in-chord { background-color: color-mix(in srgb, var(--chord) 20%, transparent); }
button:hover { background-color: color-mix(in srgb, var(--chord) 45%, transparent); }
button[aria-pressed="true"] { background-color: var(--chord); }
.ringing { background-image: linear-gradient(transparent 40%, var(--chord) 40% 60%, transparent 60%); }

small { display: block; margin-top: 0.5rem; color: var(--faded-ink); font-size: 0.85rem; text-align: center; }
.refused { color: var(--ribbon); font-weight: 700; }
