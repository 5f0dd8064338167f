.bars { display: grid; grid-template-columns: fit-content(40%) minmax(0, 1fr) auto; gap: .125rem .75rem }
.burden {
  display: grid; grid-column: 1 / -1; grid-template-columns: subgrid; gap: inherit; align-items: center;
  padding: .375rem .5rem; border-radius: .5rem;
}
.burden:hover { background: var(--muted) }
.burden[aria-pressed=true] { background: var(--selected) }
.burden strong { text-align: end }

.bar { display: flex; height: 1.375rem; border-inline-start: 1px solid var(--input) }
.bar > :last-child { border-start-end-radius: .25rem; border-end-end-radius: .25rem }
.booked { border: 1px dashed var(--input) }
.key { width: .75rem; height: .75rem; border-radius: .2rem }
