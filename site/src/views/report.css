.report { display: flex; flex-wrap: wrap; align-items: start; gap: 1.5rem 2.5rem; padding-top: 1.25rem }
.lists { flex: 100 1 34rem; min-width: 0 }

.summary {
  display: grid;
  flex: 1 1 19rem;
  gap: 0.6rem;
  padding: 1.1rem 1.25rem;
  border: 1px solid var(--border);
  border-radius: var(--radius);
  background: var(--card);
}

.summary > * { margin: 0 }
.percent strong { color: var(--primary-text); font: bold 3.2rem/1 var(--font-heading) }
.tally { padding-bottom: 0.5rem }

.bar { overflow: hidden; border-radius: 4px; background: var(--lost) }
.bar div { height: 8px; background: var(--monthly) }

.picker { display: grid; grid-template-columns: 2.4rem 1fr 5.5rem; align-items: center; gap: 0.4rem }
.picker select { width: 100%; min-width: 0 }
