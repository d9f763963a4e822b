section {
  display: grid;
  gap: 1rem;
  padding: 1.1rem 1.2rem;
  border: 1px solid var(--edge);
  border-radius: 0.8rem;
  background: var(--panel);
}

fieldset span, ul, .outcome { color: var(--mist); font-weight: 400; }
b { color: var(--foreground); }
ul { margin: 0; padding: 0; list-style: none; font-size: 0.9rem; }
.outcome { margin: 0; padding-top: 0.8rem; border-top: 1px solid var(--edge); }
.outcome b { display: inline-block; overflow-wrap: anywhere; }
