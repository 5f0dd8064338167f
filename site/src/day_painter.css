h2 { font-size: 1rem }

.brushes { display: flex; flex-wrap: wrap; gap: .5rem }
.brush {
  display: flex; align-items: center; gap: .5rem; width: auto; padding: .375rem .75rem .375rem .375rem;
  border: 1px solid var(--border); border-radius: .65rem;
}
.brush[aria-pressed=true] {
  border-color: var(--ring); background: var(--selected); box-shadow: 0 0 0 1px var(--ring);
}

.day { display: grid; grid-template-columns: repeat(12, 1fr); gap: .25rem; user-select: none }
.hour {
  display: grid; justify-items: center; gap: .25rem; padding: .75rem 0; border-radius: .5rem;
  box-shadow: inset 0 0 0 1px #8882;
}
.hour:hover { outline: 2px solid var(--ring) }
.hour small { color: inherit }
.hour strong { display: grid; place-items: center; height: 2rem; font-size: 1.35rem }

@media (max-width: 48rem) { .day { grid-template-columns: repeat(6, 1fr) } }
