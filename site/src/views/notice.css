.notice { width: min(46rem, 100vw - 1.5rem); max-width: none }
.tools { display: flex; flex-wrap: wrap; gap: 0.5rem }
.tools input { flex: 1 1 15rem }

.poster {
  padding: 1.5rem min(2rem, 4vw);
  border: 5px double;
  color: #2b2013;
  background: #fbf3dc;
  font: 1.05rem/1.45 var(--font-heading);
  overflow-wrap: anywhere;
}

.poster h2 {
  margin: 0 0 0.5rem;
  font: bold clamp(2.4rem, 11vw, 4.5rem) / 1 var(--font-heading);
  letter-spacing: 0.1em;
  text-align: center;
  text-transform: uppercase;
}

.poster p { margin: 0.2rem 0; font-size: 1.2rem; text-align: center }
.poster ul { margin: 1rem 0 0; padding: 1rem 0 0; border-top: 1px solid; columns: 16rem; column-gap: 2.5rem }

/* A date that doesn't fit beside its numbers goes under them, where it has the whole width. */
.poster li { display: flex; flex-wrap: wrap; column-gap: 1rem; margin: 0; border-bottom: 1px dotted #0004; break-inside: avoid }
.poster li span { flex: auto; text-align: end; text-wrap: balance }

@media print {
  .notice { width: 100% }
  .tools { display: none }
  .poster { background: none }
}
