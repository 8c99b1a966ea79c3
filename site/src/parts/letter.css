/* Tabs that don't fit, as in a wider font, take a second line and don't scroll out of sight. */
.letters { flex-wrap: wrap; row-gap: 0 }
.panel { margin: 0.6rem 0 0; padding: 0 }

.letter {
  display: grid;
  grid-template-columns: minmax(0, 1.15fr) minmax(0, 1fr);
  gap: 1.5rem 2rem;
  padding: clamp(0.7rem, 2vw, 1.3rem) clamp(0.7rem, 2.5vw, 1.8rem);
  /* The stripes of an airmail envelope show through the border. */
  border: 7px solid transparent;
  border-radius: 4px;
  background:
    linear-gradient(var(--paper), var(--paper)) padding-box,
    repeating-linear-gradient(-45deg, #d9555a 0 14px, var(--paper) 0 26px, #5577c9 0 40px, var(--paper) 0 52px) border-box;
  box-shadow: var(--lift);
  color: var(--blue-ink);
  line-height: 1.35;
}

.words, .enclosure { display: flex; flex-direction: column; gap: 0.7rem }
.enclosure { gap: 1.1rem; padding-top: 0.5rem }
h2, .signature { font-size: 1.5rem; font-style: italic }

.report {
  display: grid;
  grid-template-columns: 1fr auto;
  place-items: center start;
  gap: 0.15rem 0.5rem;
  padding-left: 0.7rem;
  border-left: 3px solid var(--edge);
}

.report p, .second-thought { grid-column: 1 / -1 }
.second-thought { padding: 0.05rem 0.5rem; border-radius: 6px; background: #fff3bf; font-style: italic }
.report .link { font: inherit; text-decoration: underline }
label { min-height: 24px; align-items: center; color: var(--faint-ink); font-size: 0.85rem }

.report:has(:checked) { border-color: var(--red-ink) }
.report:has(:checked) label { color: var(--red-ink) }
.report:has(:checked) b { text-decoration: underline wavy var(--red-ink) }

@media (width < 56rem) {
  .letter { grid-template-columns: minmax(0, 1fr) }
}

@media (width < 26rem) {
  .letters { column-gap: 0.85rem }
  .letters :global([role="tab"]) { font-size: 0.88rem }
}

@media (prefers-reduced-motion: no-preference) {
  .letter { animation: unfold 450ms ease-out }
}

@keyframes unfold {
  from { opacity: 0; translate: 0 1rem }
}
