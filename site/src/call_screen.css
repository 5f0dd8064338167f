.agenda { white-space: pre-wrap; overflow-wrap: anywhere }
hgroup { overflow-wrap: anywhere }
.series { display: grid; grid-template-columns: repeat(auto-fill, minmax(10rem, 1fr)); gap: .75rem; margin: 0; padding: 0 }
.series li { display: grid; align-content: start; justify-items: start }

/* The other section goes underneath if it would leave too little room for the attendees' columns. */
.wide { min-width: min(100%, 34rem) }
