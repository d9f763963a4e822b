section { display: grid; gap: 0.5rem; }
.heading { margin: 0; }
.row { margin: 0; }
small { color: var(--mist); }

/* Each bar's chord is in the same column as its page is in the waltz. */
ol {
  display: grid;
  grid-template-columns: repeat(8, minmax(0, 1fr));
  gap: 0.35rem 0.6rem;
  margin: 0;
  padding: 0;
  list-style: none;
}

li { margin: 0; }
.plan { justify-content: start; gap: 0.5rem; width: 100%; min-width: 0; color: var(--mist); }
.asked { border-color: var(--gold); color: var(--foreground); font-weight: 700; }
.bar { color: var(--gold); font-weight: 700; }
.hopeless { color: var(--complaint); }

@media (max-width: 1000px) {
  ol { grid-template-columns: repeat(4, minmax(0, 1fr)); }
}

@media (max-width: 540px) {
  ol { gap: 0.3rem; }
  .plan { gap: 0.3rem; min-height: 2.2rem; padding-inline: 0.35rem; }
}
