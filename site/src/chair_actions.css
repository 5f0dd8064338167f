.attendee {
  display: flex; align-items: center; gap: .75rem; padding-block: .5rem;
  border-top: 1px solid var(--border);
}
.attendee .muted { margin-inline-start: auto; white-space: nowrap }
.missed { text-decoration: line-through }
