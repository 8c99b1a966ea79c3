.notebook {
  margin-top: 1rem;
  padding: 1rem clamp(0.5rem, 2vw, 1.1rem) 1rem;
  border-radius: 12px;
  /* These are the holes for the binding, and then the squares of the paper. */
  background:
    radial-gradient(circle, #d5c7aa 4px, transparent 5px) 0 2px / 26px 20px repeat-x,
    linear-gradient(#2c3f8f0d 1px, transparent 1px) 0 0 / 18px 18px,
    linear-gradient(90deg, #2c3f8f0d 1px, transparent 1px) 0 0 / 18px 18px,
    var(--paper);
  box-shadow: var(--lift);
}

header { display: flex; flex-wrap: wrap; align-items: baseline; gap: 0 1rem; margin-bottom: 0.6rem }
h2 { color: var(--blue-ink); font-size: 1.25rem; font-style: italic }
header p { flex: 1 1 16rem }
header p, .blank { color: var(--faint-ink); font-size: 0.88rem }

.panel { margin: 0; padding: 0 }
.rules { display: flex; flex-wrap: wrap; gap: 1rem 0.75rem }
.told { flex-basis: 100%; color: var(--blue-ink); font-style: italic }
.rule { flex: 1 1 auto; min-width: min(16rem, 100%); max-width: 100%; text-align: center }
h3 { margin-bottom: 0.25rem; font-size: 1.05rem }
.tree { padding: 4px; overflow-x: auto }
.overruled { color: var(--red-ink); font-size: 0.88rem; font-style: italic }
.blank { padding-block: 2rem; font-style: italic }

@media (prefers-reduced-motion: no-preference) {
  .tree { animation: rewrite 700ms }
}

@keyframes rewrite {
  from { opacity: 0; filter: blur(3px) }
}
