@import "stet/look";

@palette { color: #7a3db8; gray: warm }

:root {
  --font-sans: "Iowan Old Style", "Palatino Linotype", Palatino, Georgia, "Liberation Serif", serif;
  --font-heading: var(--font-sans);
  --font-size: 17px;
  --radius: 10px;

  --desk: #f5eddc;
  --paper: #fffdf7;
  --ink: #3a2f3f;
  --faint-ink: #6b6070;
  --edge: #dccfb6;
  --blue-ink: #2c3f8f;
  --red-ink: #b3262b;
  --green-ink: #226b3a;
  --highlighter: #ffe37a;
  --yes-tint: #ffe4cf;
  --no-tint: #d9eefb;
  --lift: 0 1px 2px #4a35101f, 0 6px 18px #4a351014;
}

html, body {
  background: var(--desk);
  color: var(--ink);
}

.page {
  max-width: 78rem;
  margin: auto;
  padding: 0.75rem clamp(0.75rem, 2.5vw, 1.5rem) 3rem;
  background: none;
  color: inherit;
}

.eyebrow {
  color: var(--faint-ink);
  font-size: 0.78rem;
  letter-spacing: 0.12em;
  text-transform: uppercase;
}

.frame {
  padding: 8px;
  border-radius: 12px;
  background: var(--paper);
  box-shadow: var(--lift);
}
