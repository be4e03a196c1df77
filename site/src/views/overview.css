.overview { padding-top: 1rem }
header { display: flex; flex-wrap: wrap; align-items: center; gap: 0.1rem 0.75rem }
h2 { margin: 0 }

.eras { display: flex; flex-wrap: wrap; margin-inline-start: auto }
.eras i { width: 0.7rem; height: 0.7rem; border-radius: 2px; background: var(--cloth) }

.chart {
  --height: 108px;
  --widest-year: 4rem;
  display: grid;
  grid-template-columns: 1.75rem minmax(0, calc(var(--years) * var(--widest-year)));
  margin-top: 0.3rem;
}

.month-axis {
  display: grid;
  align-content: space-between;
  height: var(--height);
  margin-top: 8px;
  color: var(--muted-foreground);
  font-size: 10.5px;
  line-height: 1;
}

.track { height: 8px }
.track div { height: 5px; border-radius: 3px; background: #a87a48 }

.calendar { display: block; width: 100%; height: var(--height); cursor: col-resize; touch-action: pan-y; user-select: none; shape-rendering: crispEdges }
.calendar line { stroke: var(--paper); stroke-opacity: 0.55; vector-effect: non-scaling-stroke }
.calendar .decade { stroke-width: 3; stroke-opacity: 1 }
.held { fill: color-mix(in srgb, var(--cloth), var(--paper) 30%) }
.paused { fill: var(--paused); opacity: 0.5 }
.mistake { fill: var(--mistaken) }
.missing { fill: var(--lost) }
.partly_missing { fill: color-mix(in srgb, var(--lost), var(--paper) 35%) }
.unprinted { fill: var(--unprinted) }
.partly_unprinted { fill: color-mix(in srgb, var(--unprinted), var(--paper) 35%) }
.veil { fill: var(--paper); opacity: 0.68 }

.axis { display: flex }

.axis button {
  flex-basis: 0;
  justify-content: center;
  min-width: 0;
  min-height: 1.6rem;
  padding: 0;
  border: 0;
  border-radius: 0 0 4px 4px;
  color: var(--muted-foreground);
  font-size: clamp(9.5px, 2.4vw, 13px);
  text-align: center;
  container-type: inline-size;
}

.axis button:is(:hover, [aria-pressed="true"]) { color: var(--foreground); background: var(--accent) }

/* A decade that the run only just reaches has no room for its label. */
@container (width < 1.7rem) { .axis span { display: none } }

/* On a phone, a century's rules would hide the months between them. */
@media (width < 40rem) { .calendar line { stroke-opacity: 0.15 } .calendar .decade { stroke-width: 1 } }

.slider { width: 100% }
