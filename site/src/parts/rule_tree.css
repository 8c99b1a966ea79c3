/* The middle column has no width. A question is centered on it, and both of its edges start there. */
.branch {
  --line: 2px solid #a9b0cf;
  display: grid;
  grid-template-columns: auto 0 auto;
  align-content: start;
  width: max-content;
  margin-inline: auto;
  font-size: 0.88rem;
  line-height: 1.15;
}

.branch:has(> .leaf) { grid-template-columns: 3.05rem 0 3.05rem }
.branch.lit { --line: 3px solid #d99a00 }
.if-yes { grid-area: 4 / 1 }
.if-no { grid-area: 4 / 3 }

.edge { position: relative; height: 1.1rem; border-top: var(--line) }
.if-yes > .edge { grid-area: 1 / 3; border-left: var(--line); border-top-left-radius: 10px }
.if-no > .edge { grid-area: 1 / 1; border-right: var(--line); border-top-right-radius: 10px }

i { position: absolute; top: -0.35rem; color: var(--blue-ink) }
.if-yes > .edge i { right: calc(100% + 0.4rem) }
.if-no > .edge i { left: calc(100% + 0.4rem) }

.question {
  grid-area: 2 / 2;
  justify-self: center;
  width: max-content;
  max-width: 10rem;
  padding: 0.3rem 0.65rem;
  border: 1.5px solid var(--blue-ink);
  border-radius: 16px 13px 17px 12px;
  background: var(--paper);
  color: var(--blue-ink);
  font-style: italic;
  text-align: center;
}

/* This is the stem between a question and its edges. */
.branch:has(> .question)::after {
  content: "";
  grid-area: 3 / 2;
  justify-self: center;
  height: 0.55rem;
  border-left: var(--line);
}

.leaf {
  display: grid;
  grid-area: 2 / 1 / auto / -1;
  gap: 0.25rem;
  margin-inline: 0.3rem;
  padding: 0.35rem 0.25rem;
  border-radius: 8px;
  text-align: center;
}

.lit > .question { background: var(--highlighter) }
.lit > .leaf { box-shadow: 0 0 0 3px #d99a00 }

.cases { display: flex; flex-wrap: wrap; justify-content: center; gap: 2px }

.case {
  display: grid;
  place-items: center;
  width: 24px;
  height: 24px;
  border-radius: 50%;
  background: var(--paper);
  font-size: 0.75rem;
  font-weight: normal;
}

.case:hover { background: var(--highlighter) }

@media (width < 44rem) {
  .branch { font-size: 0.8rem }
  .branch:has(> .leaf) { grid-template-columns: 2.45rem 0 2.45rem }
  .leaf { margin-inline: 0.2rem }
}
