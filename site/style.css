@import "stet/look";

@palette { color: #7a3db8; gray: warm }

:root {
  --font-sans: "Iowan Old Style", "Palatino Linotype", Palatino, Georgia, "Liberation Serif", serif;
  --font-heading: var(--font-sans);
  --font-size: 17px;
  --radius: 10px;

  --desk: #f5eddc;
  --paper: #fffdf7;
  --ink: #3a2f3f;
  --faint-ink: #6b6070;
  --edge: #dccfb6;
  --blue-ink: #2c3f8f;
  --red-ink: #b3262b;
  --green-ink: #226b3a;
  --highlighter: #ffe37a;
  --yes-tint: #ffe4cf;
  --no-tint: #d9eefb;
  --lift: 0 1px 2px #4a35101f, 0 6px 18px #4a351014;
}

html, body {
  background: var(--desk);
  color: var(--ink);
}

.page {
  max-width: 78rem;
  margin: auto;
  padding: 0.75rem clamp(0.75rem, 2.5vw, 1.5rem) 3rem;
  background: none;
  color: inherit;
}

.eyebrow {
  color: var(--faint-ink);
  font-size: 0.78rem;
  letter-spacing: 0.12em;
  text-transform: uppercase;
}

.frame {
  padding: 8px;
  border-radius: 12px;
  background: var(--paper);
  box-shadow: var(--lift);
}

/* A picture, with a sheet of paper beside it. */
.spread {
  display: grid;
  grid-template-columns: minmax(0, var(--picture-share, 1.6fr)) minmax(24rem, 1fr);
  gap: 1rem;
}

.spread > .frame { align-self: start }

.sheet {
  position: relative;
  display: flex;
  flex-direction: column;
  gap: 0.6rem;
  padding: 0.9rem 1.1rem;
  border-radius: 12px;
  background: var(--paper);
  box-shadow: var(--lift);
  line-height: 1.35;
}

h1, h2, h3, p, figure { margin: 0 }
h2 { font-size: 1.5rem }
h2:focus, main:focus { outline: none }

/* A dilemma's two answers have the same two tints wherever they appear. */
.answer {
  border: 1px solid #7fb3d3;
  background: var(--no-tint);
  color: var(--ink);
  font-weight: bold;
}

.answer.yes { border-color: #dfa173; background: var(--yes-tint) }
button.answer:enabled:hover { border-color: var(--ink) }

@media (width < 56rem) {
  .spread { grid-template-columns: minmax(0, 1fr) }
}
