.spread { --picture-share: 1.32fr; row-gap: 0.6rem }
.answers, .telling, .syllabus { scroll-margin-block: 0.6rem }

/* This leaves room for the notice that a save has failed, which comes at the foot of the window. */
.iris { scroll-margin-block: 0.6rem 4.5rem }

.contest { margin: 0.5rem 0.4rem 0.2rem; color: var(--faint-ink); font-size: 0.9rem; line-height: 1.35 }

.props { display: grid; grid-template-columns: repeat(auto-fit, minmax(max(7.5rem, 30%), 1fr)); gap: 0.35rem }
.props > * { width: 100%; min-width: 0; justify-content: start }

.rehearsals {
  display: flex;
  flex-wrap: wrap;
  align-items: center;
  gap: 0.3rem;
  padding-bottom: 0.6rem;
  border-bottom: 1px solid var(--edge);
}

[aria-pressed="true"] {
  border-color: var(--primary);
  background: var(--primary);
  color: white;
}

.answers { display: grid; grid-template-columns: 1fr 1fr; gap: 0.35rem }

.answers button {
  position: relative;
  display: grid;
  align-content: center;
  gap: 0;
  height: auto;
  padding: 0.35rem 0.25rem 0.25rem;
  line-height: 1.2;
  white-space: normal;
}

/* Her pick is still worth reading when it can't be pressed, so it loses its tint and doesn't fade. */
.answers button:disabled:has(small) {
  border-style: dashed;
  background: none;
  color: var(--faint-ink);
  opacity: 1;
}

small {
  position: absolute;
  top: -0.6rem;
  right: 0.3rem;
  padding: 0 0.4rem;
  border: 1px solid #d99a00;
  border-radius: 1rem;
  background: var(--highlighter);
  color: var(--ink);
  font-size: 0.75rem;
  font-style: italic;
  font-weight: normal;
  line-height: 1.15;
}

.telling { display: flex; flex-wrap: wrap; align-items: center; justify-content: space-between; gap: 0.3rem }

.syllabus {
  display: grid;
  grid-template-columns: repeat(3, minmax(0, 1fr)) auto;
  gap: 0.6rem;
  margin-top: 1rem;
  outline: none;
}

.syllabus > .primary { align-self: center; height: 2.75rem; font-size: 1.05rem }

.lesson {
  position: relative;
  display: grid;
  align-content: start;
  gap: 0.2rem;
  padding: 0.4rem 0.7rem 0.55rem;
  border-radius: 10px;
  background: #fff3bf;
  box-shadow: var(--lift);
}

.lesson b { padding-right: 1.4rem }
.lesson button { position: absolute; top: 0.1rem; right: 0.1rem }

.unused {
  display: grid;
  place-items: center;
  border: 2px dashed var(--edge);
  border-radius: 10px;
  color: var(--faint-ink);
  font-style: italic;
}

/* Her answer to a lesson goes beside the buttons or under them, so that they fit one screen. */
.spread > .is-answering { order: 1; align-self: end }

@media (width >= 56rem) {
  .spread { grid-template-rows: auto 1fr }
  .spread > .sheet { grid-area: 1 / 2 / span 2 }
}

@media (width < 56rem) {
  .syllabus { grid-template-columns: minmax(0, 1fr) }
  .unused { display: none }
}
