ol {
  display: grid;
  grid-template-columns: repeat(8, minmax(0, 1fr));
  gap: 0.35rem 0.6rem;
  margin: 0;
  padding: 0;
  list-style: none;
}

li { position: relative; margin: 0; }
.position { color: var(--gold); font-weight: 700; }
.changed .position::after { content: "new"; margin-left: 0.4em; color: #9fe3c4; font-style: italic; font-weight: 400; }
.flutter { animation: flutter 0.7s calc(var(--position) * 30ms) ease-out backwards; }

@keyframes flutter {
  from { opacity: 0; transform: perspective(30rem) translateY(-2.5rem) rotateY(-110deg) rotate(-12deg); }
  70% { opacity: 1; transform: perspective(30rem) rotateY(12deg) rotate(2deg); }
}

@media (max-width: 1000px) {
  ol { grid-template-columns: repeat(4, minmax(0, 1fr)); }
}

@media (max-width: 540px) {
  ol { grid-template-columns: repeat(2, minmax(0, 1fr)); }
}
