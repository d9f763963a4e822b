ol {
  display: grid;
  grid-template-columns: repeat(8, minmax(0, 1fr));
  gap: 0.35rem 0.6rem;
  margin: 0;
  padding: 0;
  list-style: none;
}

li { position: relative; margin: 0; }
.position { color: var(--gold); font-weight: 700; }
.chooser { display: flex; align-items: center; gap: 0.2rem; min-height: 1.5rem; padding: 0 0.3rem; color: var(--mist); }
.place { position: relative; display: block; width: 100%; border-radius: 3px 10px 10px 3px; transition: 0.25s; }
.place:hover { translate: 0 -3px; }
[aria-current="true"] .place { scale: 1.05; rotate: -1.5deg; box-shadow: 0 0 0 3px var(--gold), 0 0 2rem 0.3rem #ffc75a99; }
.heading button { margin-left: auto; }

.ribbon {
  position: absolute;
  top: -0.9rem;
  right: 0.55rem;
  width: 1.05rem;
  height: 3rem;
  clip-path: polygon(0 0, 100% 0, 100% 100%, 50% calc(100% - 0.45rem), 0 100%);
  background: var(--ribbon);
}

.marks { display: flex; gap: 0.2rem; margin: 0; font-size: 0.85rem; line-height: 1.3; text-align: center; }
.marks > * { margin-top: 0.3rem; padding: 0 0.3rem; border: 1px solid; border-radius: 0.3rem; }
.theme, .reprise { flex: 1; color: #a9c9ff; }
.reprise { border-color: #a9c9ff; background: #a9c9ff; color: var(--night); }
.asked { margin-left: auto; border-color: var(--gold); background: var(--gold); color: var(--night); }

.stumped {
  display: grid;
  justify-items: center;
  align-content: center;
  gap: 0.8rem;
  min-height: 16.2rem;
  padding: 1rem;
  border: 1px dashed var(--edge);
  border-radius: 0.8rem;
  text-align: center;
}

.stumped p { max-width: 36rem; margin: 0; font-size: 1.2rem; }
.stumped .row { justify-content: center; }

.changed .position::after { content: "new"; margin-left: 0.4em; color: #9fe3c4; font-style: italic; font-weight: 400; }
.flutter { display: block; animation: flutter 0.7s calc(var(--position) * 30ms) ease-out backwards; }

@keyframes flutter {
  from { opacity: 0; transform: perspective(30rem) translateY(-2.5rem) rotateY(-110deg) rotate(-12deg); }
  70% { opacity: 1; transform: perspective(30rem) rotateY(12deg) rotate(2deg); }
}

@media (max-width: 1000px) {
  ol { grid-template-columns: repeat(4, minmax(0, 1fr)); }
}

@media (max-width: 540px) {
  ol { gap: 0.2rem 0.3rem; }
  ol :global(.leaf) { padding: 0.3rem 0.25rem 0.15rem; font-size: 0.8rem; }
  ol :global(.sigil) { display: none; }
  .chooser { gap: 0; font-size: 0.8rem; }
  .marks { font-size: 0.7rem; }
  .marks > * { padding: 0 0.15rem; }
  .ribbon { right: 0.2rem; width: 0.8rem; }
}
