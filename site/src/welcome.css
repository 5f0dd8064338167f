.welcome { display: flex; padding-inline: 1rem; flex-wrap: wrap; align-items: center; gap: 2rem 3rem; max-width: 68rem; margin: 6vh auto }
.pitch { display: grid; flex: 1 1 28rem; gap: 1.5rem; padding: clamp(1.25rem, 4vw, 3rem) }
.pitch h2 { margin: 0; font-size: clamp(1.4rem, 3vw, 2.1rem); line-height: 1.2 }
.mark { display: flex; align-items: center; gap: .5rem; font-size: 1.1rem; font-weight: 600 }

.days { display: grid; grid-template-columns: auto repeat(24, 1fr); gap: 2px; align-items: center }
.days small { padding-inline-end: .5rem; white-space: nowrap }
.days span { height: 1.5rem; border-radius: 3px }

.waiting { max-width: 30rem; margin: 12vh auto }
