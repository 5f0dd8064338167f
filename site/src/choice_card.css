.choice { display: grid; grid-template-columns: minmax(0, 5fr) minmax(0, 6fr); gap: 1rem }
.choice:focus { outline: none }
.sky { display: flex; flex-direction: column; align-items: start }
.sky h2 { margin: .25rem 0 0; font-size: 1.75rem }
.sky > :global(:last-child) { margin-top: auto }
.rank { font-weight: 600; letter-spacing: .05em; text-transform: uppercase }
.reasons { display: grid; font-size: 1.05rem; gap: .5rem; margin: 0; padding-inline-start: 1.1rem }

.effects {
  display: grid; grid-template-columns: fit-content(35%) auto minmax(3rem, 1fr) auto;
  gap: .5rem 1rem; margin: 0; padding: 0;
}
.effects li { display: grid; grid-column: 1 / -1; grid-template-columns: subgrid; align-items: center }
.bar { display: flex; height: .875rem; overflow: hidden; border-radius: .25rem; background: var(--muted) }
.so-far { background: var(--chart-1) }
.sum { text-align: end; white-space: nowrap }

@media (max-width: 60rem) { .choice { grid-template-columns: minmax(0, 1fr) } }
@media (max-width: 36rem) {
  .effects { grid-template-columns: minmax(0, 1fr) auto auto; column-gap: .5rem }
  .bar { display: none }
}
