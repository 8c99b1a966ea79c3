.facts {
  display: flex;
  flex-wrap: wrap;
  gap: 0.3rem;
  margin: 0;
  padding: 0;
  list-style: none;
}

li {
  display: inline-flex;
  align-items: center;
  gap: 0.3rem;
  margin: 0;
  padding: 0.05rem 0.55rem;
  border: 1px solid var(--edge);
  border-radius: 1rem;
  background: var(--paper);
  font-size: 0.85rem;
}

.entries {
  display: flex;
  flex-wrap: wrap;
  justify-content: center;
  gap: 0 0.6rem;
  color: var(--green-ink);
  font-size: 0.85rem;
  font-weight: normal;
}

.loss { color: var(--red-ink) }
