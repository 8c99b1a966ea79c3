.welcome {
  display: grid;
  gap: 1.25rem;
  max-width: 50rem;
  margin: 1.5rem auto 0;
  text-align: center;
}

h1 { font-size: clamp(2rem, 6vw, 3.25rem) }

/* At this size, the button below still shows on a laptop. */
.frame { justify-self: center; width: min(39rem, 100%) }

ol {
  display: grid;
  grid-template-columns: repeat(auto-fit, minmax(13rem, 1fr));
  gap: 1rem 1.5rem;
  margin: 0;
  padding: 0;
  list-style: none;
}

.unreadable { color: var(--red-ink); font-weight: bold; text-wrap: balance }
li, .contest { margin: 0; text-wrap: balance }
button { justify-self: center; height: auto; padding: 0.7rem 2rem; font-size: 1.2rem }

b {
  display: block;
  color: var(--primary-text);
  font-size: 1.15rem;
}
