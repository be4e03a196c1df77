.details {
  display: grid;
  align-items: center;
  min-height: 6.5rem;
  padding-block: 0.75rem;
  border-bottom: 1px solid var(--border);
  outline: none;
  background: var(--card);
}

ul { margin: 0; padding: 0; list-style: none }

.key { display: grid; grid-template-columns: repeat(auto-fit, minmax(10rem, 1fr)); gap: 0.75rem 1rem }
.key li { display: flex; align-items: center; gap: 0.75rem; margin: 0; font-weight: 600 }
.key small { display: block; color: var(--muted-foreground); font-weight: normal }

.swatch { flex: none; width: 16px; height: 40px; border-radius: 2px }
.swatch.held { background: var(--monthly) }
.swatch.lost { border: 1.5px dashed var(--lost); background: color-mix(in srgb, var(--lost) 35%, #0000) }
.swatch.known { border: 2px solid var(--lost); background: repeating-linear-gradient(135deg, var(--lost) 0 2px, #0000 2px 6px) }
.swatch.unprinted { background: var(--unprinted) }
.swatch.paused { background: var(--paused); opacity: 0.5 }
.swatch.mistaken { color: #33230a; background: var(--mistaken); font-style: normal; text-align: center }

.picked { display: grid; gap: 0.35rem; justify-items: start; overflow-wrap: anywhere }
.picked header { display: flex; flex-wrap: wrap; align-items: center; gap: 0 0.75rem; width: 100% }
.picked h2 { margin: 0 }
.picked p { margin: 0 }
.picked p:empty { display: none }
.book-copies li { display: flex; flex-wrap: wrap; align-items: center; gap: 0 0.75rem; margin: 0.15rem 0 }
.book-copies .muted, .picked .reason { white-space: pre-line }
