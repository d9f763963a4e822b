ol {
  display: grid;
  grid-template-columns: repeat(8, minmax(0, 1fr));
  gap: 0.35rem 0.6rem;
  margin: 0;
  padding: 0;
  list-style: none;
}

li { position: relative; margin: 0; }
.position { color: var(--gold); font-weight: 700; }

@media (max-width: 1000px) {
  ol { grid-template-columns: repeat(4, minmax(0, 1fr)); }
}

@media (max-width: 540px) {
  ol { grid-template-columns: repeat(2, minmax(0, 1fr)); }
}
