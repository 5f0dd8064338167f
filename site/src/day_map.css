.map {
  display: grid; grid-template-columns: min-content repeat(24, minmax(2.4rem, 1fr));
  overflow-x: auto; padding: 2px 2px 2px 0;
}
.column { display: grid; grid-template-columns: minmax(0, 1fr); gap: 2px; min-width: 0; padding: 0 1px; border-radius: .4rem; opacity: 1 }
.column:enabled:hover { background: var(--accent) }
.column[aria-pressed=true] { position: relative; outline: 2px solid var(--foreground) }
.column:focus-visible { outline: 2px dashed var(--ring) }

/* What rules an hour out stays strong, and the rest of its column fades. */
.column:disabled .cell:not(.rated-forbidden, .busy), .past .cell { opacity: .55 }
.column:disabled .edge { color: var(--muted-foreground); font-weight: 400 }

.edge { display: grid; place-items: center; height: 1.75rem; font-weight: 600 }
.best .edge { border-radius: .3rem; background: var(--primary); color: var(--primary-foreground) }
.cell, .who { height: 2.75rem }
.cell { display: grid; place-content: center; justify-items: center; border-radius: .3rem; line-height: 1.2 }
.cell small { color: inherit; font-size: .66rem }
.cell b { display: grid; place-items: center; height: 1.2rem }
.busy { background: var(--tint-1); color: var(--ink-1) }

.names { min-width: 9.5rem; grid-template-columns: 1fr; position: sticky; z-index: 1; inset-inline-start: 0; border-radius: 0; background: var(--background) }
.names .edge { justify-items: start; color: var(--muted-foreground); font-size: .8rem; font-weight: 400 }
.who { display: grid; align-content: center; min-width: 0; line-height: 1.25 }
.who > :not(.email) { contain: inline-size; overflow: hidden; text-overflow: ellipsis; white-space: nowrap }
.who small { color: var(--muted-foreground); font-size: .75rem }

/* An address is never cut short, so it may widen the column. */
.who:has(.email) { min-width: auto; line-height: 1.1 }
.email { padding-inline-end: .5rem; white-space: nowrap }
