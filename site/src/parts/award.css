.award { flex-flow: row wrap; align-items: center; justify-content: center; gap: 0.5rem 2.5rem }
figure { width: clamp(9rem, 30vw, 12rem) }
div { display: grid; gap: 0.2rem; text-align: center }
h2 { font-size: clamp(1.7rem, 5vw, 2.6rem) }
.won { color: var(--primary-text); font-size: 1.3rem; font-weight: bold; text-wrap: balance }
.influence { margin-top: 0.4rem; color: var(--faint-ink); text-wrap: balance }
