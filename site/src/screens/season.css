.dilemma {
  display: grid;
  grid-template-columns: 1fr auto;
  align-items: baseline;
  gap: 0.15rem 0.5rem;
}

.dilemma, .outcomes {
  margin: auto 0 0;
  padding-top: 0.6rem;
  border-top: 1px solid var(--edge);
}

h3 { color: var(--primary-text); font-size: 1.3rem }

/* Two lines' room keeps the buttons still from one dilemma to the next. */
.dilemma p { grid-column: 1 / -1; min-height: 2lh }

.choices { display: grid; grid-template-columns: 1fr 1fr; gap: 0.6rem }

.choices button {
  display: grid;
  gap: 0.15rem;
  height: auto;
  padding: 0.6rem 0.4rem;
  font-size: 1.1rem;
  white-space: normal;
}

.outcomes { padding-left: 1.1rem; font-size: 0.95rem; line-height: 1.35 }
.outcomes li { margin: 0.15rem 0 }
.take-back { position: absolute; top: 0.5rem; right: 0.6rem }
