// The first screen has the user's next call, and every other call that the team has booked.
import widgets/relative_time { RelativeTime }
import ../../share/clock
import ../../src/account
import ../../src/meetings { Summary }
import ../../src/my_hours { MyHours }
import ../../src/people
import ../../src/team
import ./clock_fields { offset_on_device }
import ./layout { Shell }
import ./now
import ./parts { PointsSwatch, points_text }
import ./past_calls { PastCalls }
import ./team_clocks { TeamClocks }

view HomeScreen() at "/" in Shell {
  live me = await Server.account.me()
  live mine = await Server.my_hours.get()
  live roster = await Server.team.list()
  live all_calls = await Server.meetings.list()
  live booked = @all_calls.filter(call => call.stage is :booked)
  live coming = @booked.filter(call => now.moment < call.starts + 1h)
  live unrecorded = @booked.filter(call => now.moment >= call.starts + 1h)

  // A call that's under way may already have been recorded.
  live my_next = @all_calls.first_where(call => {
    call.my_seat is not none and call.stage is not :canceled and now.moment < call.starts + 1h
  })

  <title>"Calls"</title>
  <header>
    <hgroup>
      <h1>"Calls"</h1>
      if @mine.shown.zone is some(zone) {
        <p>"Times are yours, in {zone}."</p>
      } else {
        <p>"Times are yours, at {clock.offset_text(@mine.shown.offset)}."</p>
      }
    </hgroup>
    if @me.is_chair { <a class="button primary" href="/plan">"Plan a call"</a> }
  </header>
  if @me.is_chair { <NewcomersReminder/> }
  <HoursReminder mine={@mine}/>
  if @my_next is some(next) {
    <NextCall call={next}/>
  }
  <div class="columns">
    <section class="wide stack">
      <h2>"Coming up"</h2>
      if @coming.is_empty() { <p class="empty">"No calls are booked."</p> }
      <CallList id="coming" listed={@coming}/>
      if not @unrecorded.is_empty() {
        <h2>"Waiting for a chair to record who came"</h2>
        <CallList id="unrecorded" listed={@unrecorded}/>
      }
    </section>
    <section class="stack">
      <h2>"The team right now"</h2>
      <TeamClocks roster={@roster}/>
    </section>
  </div>
  <section class="stack">
    <h2>"Held and canceled"</h2>
    <PastCalls listed={@all_calls.filter(call => call.stage is not :booked)}/>
  </section>
}

view NewcomersReminder() {
  live accounts = Server.people.list()
  live waiting = (@accounts else []).filter(it => not it.is_let_in and not it.is_disabled)

  if not @waiting.is_empty() {
    <p class="alert primary">
      <a href="/people">
        "{@waiting.size.with_noun("person is", "people are")} waiting to be let in"
      </a>
    </p>
  }
}

// This is how someone hears that they've left their zone, or that their fixed offset is out of
// date.
view HoursReminder(mine: MyHours) {
  live here = offset_on_device(now.moment)

  if not mine.is_saved {
    <div class="card sky headline">
      <div>
        <strong>"Start with your own hours"</strong>
        <p>"Nobody can book you into a call until you've rated them."</p>
      </div>
      <a class="button" href="/hours">"Rate my hours"</a>
    </div>
  } else if mine.shown.zone is some(zone) {
    // The device gives both offsets, for one moment, so a clock change can't come between them.
    if (@here, offset_on_device(now.moment, zone)) is (some(offset), some(home))
        and offset != home {
      <p class="alert warning">
        <span>
          "This device is at {clock.offset_text(offset)}, but your time zone is at {clock.offset_text(home)}. If you've moved, "
          <a href="/hours">"update your time zone"</a>
          "."
        </span>
      </p>
    }
  } else if @here is some(offset) and offset != mine.shown.offset {
    <p class="alert warning">
      <span>
        "This device is at {clock.offset_text(offset)}, but your offset is {clock.offset_text(mine.shown.offset)}. If your clocks have changed, "
        <a href="/hours">"update your offset"</a>
        "."
      </span>
    </p>
  }
}

view NextCall(call: Summary) {
  <div class="card sky headline">
    <div>
      <small>
        if now.moment >= call.starts {
          "Happening now"
        } else {
          "Your next call, " <RelativeTime at={call.starts}/>
        }
      </small>
      <strong>"{clock.short_text(call.starts, call.my_offset)}"</strong>
      <p>"{call.title} · {points_text(call.my_seat?.points else 0)} if you come"</p>
    </div>
    <a class="button" href="/calls/{call.id}">"See the call"</a>
  </div>
}

view CallList(listed: [Summary], ...ul) {
  <ul class="list" ...>
    for call in listed {
      <li>
        <div>
          <a href="/calls/{call.id}">{call.title}</a>
          <small>
            "{clock.full_text(call.starts, call.my_offset)} · {call.booked_count} attendees"
          </small>
        </div>
        if call.my_seat is some(seat) {
          <span class="row cost">
            <span class="muted">"Your points"</span><PointsSwatch points={seat.points}/>
          </span>
        } else {
          <span class="muted cost">"You're not in it"</span>
        }
      </li>
    }
  </ul>
}
