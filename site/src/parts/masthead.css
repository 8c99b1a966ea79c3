header {
  display: flex;
  flex-wrap: wrap;
  align-items: center;
  justify-content: space-between;
  gap: 0.25rem 1.5rem;
  margin-bottom: 0.75rem;
}

h1 { font-size: 1.3rem }

ol {
  display: flex;
  flex: 1;
  gap: 0.5rem;
  margin: 0;
  padding: 0;
  color: var(--faint-ink);
  font-size: 0.9rem;
  list-style: none;
}

li { margin: 0 }
li + li::before { content: "›"; margin-right: 0.5rem; color: var(--faint-ink); font-weight: normal }
li[aria-current="step"] { color: var(--primary-text); font-weight: bold }

@media (width < 60rem) {
  ol { display: none }
}

@media (width < 44rem) {
  header { column-gap: 0 }
  h1 { font-size: 1.15rem }
}
