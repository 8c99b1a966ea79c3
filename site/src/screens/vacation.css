.whereabouts {
  display: flex;
  align-items: center;
  gap: 0.5rem;
  padding: 0.45rem 0.9rem;
  border-radius: 10px;
  outline: none;
  background: linear-gradient(90deg, #ffe9b0, #bfe6ee 70%, #8fd0e8);
  font-style: italic;
}

footer { display: grid; gap: 0.4rem; margin-top: auto; text-align: center }
footer p { color: var(--faint-ink); font-size: 0.9rem }
button { height: 2.75rem; font-size: 1.05rem }
