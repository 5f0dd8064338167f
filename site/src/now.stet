// The time, for what changes as it passes. The server goes by its own clock, whatever this one
// says.
pub var moment = Clock.now()

task tick {
  loop {
    await sleep(10s)
    @moment = Clock.now()
  }
}
