.scoreboard { display: grid; grid-template-columns: 1fr 1fr; gap: 0.35rem 1rem; width: 100% }

.ours, .drabbs {
  display: flex;
  flex-wrap: wrap;
  align-items: baseline;
  justify-content: space-between;
  gap: 0 0.75rem;
  padding: 0.2rem 0.4rem 0.2rem 0.7rem;
  border-left: 5px solid var(--primary);
  border-radius: 8px;
  background: var(--paper);
  box-shadow: var(--lift);
  line-height: 1.3;
}

.drabbs { border-color: #8b8f94 }
.firm { display: flex; align-items: baseline; gap: 0.6rem }
.firm span, dt { color: var(--faint-ink); font-size: 0.9rem }
.score { color: var(--ink); font-size: 1.3rem }

.ledger, .ledger div { display: flex; align-items: baseline; gap: 0.3rem; margin: 0 }
.ledger div { padding: 0 0.4rem; border: 1px solid transparent; border-radius: 1rem; white-space: nowrap }
.ledger .lowest { border-color: #d99a00; background: var(--highlighter) }
.lowest dt { color: var(--ink) }
dd { margin: 0; color: var(--green-ink); font-size: 1.1rem; font-weight: bold }
dd.in-the-red { color: var(--red-ink) }

/* Both firms' accounts go under their names at the same width, so that the two look alike. */
@media (width < 68rem) {
  .firm, .ledger { justify-content: space-between; width: 100% }
  .firm { padding-inline: 0.4rem }
  .ours, .drabbs { padding-left: 0.3rem }
}

@media (width < 44rem) {
  .scoreboard { grid-template-columns: minmax(0, 1fr) }
  .ledger { flex-wrap: wrap; gap: 0 }
  .firm span, dt { font-size: 0.8rem }
  .score, dd { font-size: 1rem }
}
