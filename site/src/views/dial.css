.dial { position: relative; display: grid; justify-items: center; gap: 0.2rem; text-align: center; }
label { color: var(--mist); font-size: 0.85rem; letter-spacing: 0.18em; text-transform: uppercase; }
svg { width: 10.5rem; border-radius: 1rem; cursor: grab; touch-action: none; user-select: none; }
input:focus-visible + svg { outline: 2px solid var(--gold); }

.mark path { stroke-width: 3; stroke-linecap: round; opacity: 0.25; }
.mark.lit path { opacity: 1; }
text { fill: var(--mist); font-size: 12px; text-anchor: middle; }

.knob { transition: rotate 0.25s cubic-bezier(0.3, 1.7, 0.5, 1); }
.knob path { fill: #3a1620; }
.grip { fill: #8d6a2f; stroke: #8d6a2f; stroke-width: 5; stroke-dasharray: 4 3.156; }
.face { fill: var(--gold); stroke: #f9e6b4; stroke-width: 1.5; }
.pin { fill: var(--gold); }

p { display: grid; margin: 0; color: var(--mist); line-height: 1.3; }
strong { color: var(--gold); font-size: 1.4rem; font-style: italic; font-weight: 400; }
