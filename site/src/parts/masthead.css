header {
  display: flex;
  flex-wrap: wrap;
  align-items: center;
  justify-content: space-between;
  gap: 0.25rem 1.5rem;
  margin-bottom: 0.75rem;
}

h1 { font-size: 1.3rem }

ol {
  display: flex;
  flex: 1;
  gap: 0.5rem;
  margin: 0;
  padding: 0;
  color: var(--faint-ink);
  font-size: 0.9rem;
  list-style: none;
}

li { margin: 0 }
li + li::before { content: "›"; margin-right: 0.5rem }
li[aria-current="step"] { color: var(--primary-text); font-weight: bold }

.ledger, .ledger div { display: flex; align-items: baseline; gap: 0.35rem; margin: 0 }
.ledger { gap: 1rem }
dt { color: var(--faint-ink); font-size: 0.9rem }
dd { margin: 0; color: var(--green-ink); font-size: 1.2rem; font-weight: bold }
dd.in-the-red { color: var(--red-ink) }

@media (width < 60rem) {
  ol { display: none }
}

@media (width < 44rem) {
  header { column-gap: 0 }
  h1 { font-size: 1.15rem }
  .ledger { order: 1; width: 100% }
}
