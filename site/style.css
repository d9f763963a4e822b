@import "stet/look";

@palette { color: #e2b257; gray: warm }

:root {
  --font-sans: "Iowan Old Style", "Palatino Linotype", Palatino, "Book Antiqua", "Liberation Serif", serif;
  --font-heading: var(--font-sans);
  --font-size: 1rem;
  --night: #17111f;
  --panel: #231a2e;
  --edge: #45375a;
  --gold: #e9c274;
  --mist: #bfb2cf;
  --ribbon: #b8283c;
  --complaint: #ffb3a7;
  --ink: #2d1f16;
  --faded-ink: #6b543e;
  --background: var(--night);
  --card: var(--panel);
  --popover: var(--panel);
  --secondary: light-dark(#eee, #352846);
  --muted: light-dark(#eee, #2e2340);
  --accent: light-dark(#eee, #36294a);
  --border: var(--edge);
  --input: light-dark(#777, #9a8cae);
  --parchment: radial-gradient(130% 120% at 40% 35%, #f8eed5 40%, #e2cd9f);
}

body {
  background: radial-gradient(60rem 28rem at 50% 14rem, #4a2c45, transparent) no-repeat var(--night);
}

main {
  display: grid;
  grid-template-columns: minmax(0, 1fr);
  gap: 1rem;
  max-width: 82rem;
  margin-inline: auto;
  padding: 1rem clamp(0.9rem, 3vw, 2rem) 4rem;
  overflow-x: clip;
  background: none;
}

h1, h2 { margin: 0; color: var(--gold); font-weight: 400; letter-spacing: 0.01em; }
h1 { font-size: clamp(1.5rem, 3vw, 2rem); font-style: italic; }
h2 { font-size: 1.35rem; }

.masthead { display: flex; flex-wrap: wrap; justify-content: space-between; align-items: center; gap: 0.5rem; }
.masthead hgroup p { margin: 0; color: var(--mist); }
.heading { display: flex; flex-wrap: wrap; align-items: baseline; gap: 0.1rem 1rem; margin-bottom: 0.4rem; }
.heading p { margin: 0; color: var(--mist); }

.workshop {
  display: grid;
  grid-template-columns: 20rem minmax(0, 1fr);
  align-items: start;
  gap: 2rem;
  margin-top: 0.8rem;
}

@media (max-width: 860px) {
  .workshop { grid-template-columns: minmax(0, 1fr); }
}

/* Each chord has its own ink, which is dark enough to read on parchment. */
.chord-a_minor { --chord: #5b3fa0; }
.chord-d_minor { --chord: #1d5c96; }
.chord-e_seventh { --chord: #a8262f; }
.chord-f_major { --chord: #0f6a66; }
.chord-g_major { --chord: #3c681a; }
.chord-c_major { --chord: #7f5a00; }
.chord-b_diminished { --chord: #4b5563; }
.chord-a_seventh { --chord: #9c440c; }
.chord-b_seventh { --chord: #9c2273; }
.chord-b_flat { --chord: #27336e; }

@media (prefers-reduced-motion: reduce) {
  *, ::before, ::after { animation: none !important; transition: none !important; }
}
