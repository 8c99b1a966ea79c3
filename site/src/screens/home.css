hgroup { margin-top: 1.5rem; text-align: center }
.headline { font-size: clamp(1.4rem, 4vw, 2rem) }
.affairs { color: var(--ink); font-size: 1.1rem }

.gallery { display: flex; flex-wrap: wrap; justify-content: center; gap: 1.5rem 1rem; margin: 2rem 0 1.5rem }
.gallery > :global(*) { flex: 1 1 9rem; max-width: 20rem }
.gallery > :global(:nth-child(even)) { rotate: -1.8deg }

.findings { display: grid; grid-template-columns: repeat(auto-fit, minmax(min(22rem, 100%), 1fr)); gap: 1rem }
h3 { color: var(--primary-text); font-size: 1.2rem }
dl { display: grid; grid-template-columns: 1fr auto; align-items: baseline; gap: 0.3rem 1rem; margin: 0 }
dt { color: inherit; font: inherit }
dd { margin: 0; font-size: 1.3rem; font-weight: bold; text-align: right }
.changes { display: flex; flex-wrap: wrap; align-items: baseline; justify-content: space-between; gap: 0 1rem }

.again { display: flex; flex-wrap: wrap; justify-content: center; gap: 0.6rem; margin: 1.5rem 0 2rem }
.again button:not(.primary) { background: var(--paper); box-shadow: var(--lift) }
.again button { height: 2.75rem; padding-inline: 1.25rem; font-size: 1.05rem }
