.hour { display: grid; gap: .25rem; padding-block: .25rem }
.hour .row { --gap: .375rem }
.why:not(.danger) { color: var(--muted-foreground) }
.seat { display: inline-flex; align-items: center; gap: .5rem }
.scroll-hint { display: flex; align-items: center; gap: .5rem; margin-inline-start: auto; color: var(--primary); font-weight: 600 }
.has-more { mask-image: linear-gradient(to left, transparent, #000 4rem) }

/* Until the rows become cards, the points and the time go under the day, so that six attendees fit across. */
@media (min-width: 48rem) {
  .hour { width: 18rem }
  .date-table :global(th), .date-table :global(th *) { white-space: normal; overflow-wrap: anywhere }
  .seat { display: inline-grid; align-items: end }
  .seat > :global(*) { grid-area: 1 / 1 }
  .local > span { display: block; padding-inline-start: 2.25rem; line-height: 1.75rem }
}
