.masthead { display: flex; flex-wrap: wrap; align-items: center; gap: 0.45rem 1rem; padding-block: 0.9rem 0.7rem }
.masthead > p { flex-basis: 100%; margin: 0 }
.names { flex: 1 1 18rem; min-width: 0 }

h1 {
  margin: 0;
  color: var(--primary-text);
  font: 600 0.72rem var(--font-sans);
  letter-spacing: 0.14em;
  text-transform: uppercase;
}

/* The name reads as a headline, and only shows that it's a field when it's approached. */
input {
  width: min(100%, 40rem);
  height: auto;
  margin-left: -0.3rem;
  padding: 0 0.25rem;
  border-color: transparent;
  background: none;
  box-shadow: none;
  font: bold clamp(1.6rem, 5vw, 2.1rem) / 1.25 var(--font-heading);
  text-overflow: ellipsis;
}

input:hover { border-color: var(--input) }
