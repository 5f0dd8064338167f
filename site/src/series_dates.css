.hour { display: grid; gap: .25rem; padding-block: .25rem }
.hour .row { --gap: .375rem }
.why:not(.danger) { color: var(--muted-foreground) }
.seat { display: inline-flex; align-items: center; gap: .5rem }

/* Until the rows become cards, each time goes under its day, so that more attendees fit across. */
@media (min-width: 48rem) {
  .hour { width: 18rem }
  .local { width: 5.75rem; white-space: normal }
}
