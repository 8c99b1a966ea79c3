.tries { margin-block: 1rem }
header { display: flex; flex-wrap: wrap; align-items: baseline; gap: 0 1rem }
h3 { color: var(--primary-text); font-size: 1.2rem }
header p, i { color: var(--faint-ink) }

.scroller { max-height: min(32rem, 75vh) }
.scroller :global(tr) { padding-inline: 0.5rem }
.scroller :global(tr:has(.best)) { --row-background: #fff3bf }

/* On a phone each row is a card, in which the lessons get a line of their own. */
.scroller :global(td:has(.taught)) { flex-basis: 100% }

.best {
  padding: 0 0.5rem;
  border: 1px solid #d99a00;
  border-radius: 1rem;
  background: var(--highlighter);
  font-size: 0.85rem;
}

.taught {
  display: flex;
  flex-wrap: wrap;
  align-items: center;
  justify-content: space-between;
  gap: 0.3rem 1rem;
  text-align: start;
  white-space: normal;
}

ol { margin: 0; padding-left: 1.2rem }
li { margin: 0 }
