// Everyone's local time, from west to east.
import icons { Icon }
import time
import ../../share/clock
import ../../src/team { Teammate }
import ./now
import ./parts { Person }

pub view TeamClocks(roster: [Teammate]) {
  live placed = roster.filter(it => it.offset is not none).sorted_by(it => it.offset else 0)

  if @placed.is_empty() { <p class="empty">"Nobody has saved their hours yet."</p> }
  <ul class="clocks">
    for teammate in @placed {
      offset = teammate.offset else continue
      <li>
        <Person name={teammate.name}/>
        <small class="muted">{clock.offset_text(offset)}</small>
        <span class="time number" class.daytime={is_daytime(now.moment, offset)}>
          <Icon name={if is_daytime(now.moment, offset) { icons.sun } else { icons.moon }}/>
          <b>{clock.time_text(now.moment, offset)}</b>
        </span>
      </li>
    }
  </ul>
}

fn is_daytime(at: Moment, offset: Int) -> Bool { 6 <= time.time_of_day(at + 1m * offset).hour < 19 }
