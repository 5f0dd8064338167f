.clocks { display: grid; gap: .5rem; margin: 0; padding: 0 }
li { display: flex; align-items: center; gap: .75rem; min-width: 0 }
small { margin-inline-start: auto; white-space: nowrap }
.time {
  display: inline-flex; flex: none; align-items: center; gap: .35rem; padding: .2rem .6rem;
  border-radius: 1rem; background: light-dark(#211c52, #35306e); color: #e4e1fb;
}
.daytime { background: light-dark(#fde3a3, #57471f); color: light-dark(#573f08, #fbe9bb) }
