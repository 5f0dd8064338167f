// Everyone's accumulated burden, and the calls that it came from.
import server/backend { User }
import ../share/hours { Points }
import ../share/meeting { Meeting }
import ./access
import ./facts
import ./state { Person, State }

pub data HeldCall { key id: Text, title: Text, starts: Moment }

// `earned` has an entry for each of the ledger's calls, which is none if they weren't at it.
pub data Burden {
  key id: Text,
  name: Text,
  has_left: Bool,
  tally: Int,
  booked_points: Int,
  earned: List<Points?>,
}

// The earliest call comes first, and so does the highest tally.
pub data Ledger { held: List<HeldCall>, burdens: List<Burden> }

export query ledger(user: User, db: State) -> Ledger {
  // The planner's claims say the same, so it ranks by the tallies that the chart shows.
  claim if succeeds {
    every it in result.burdens { it.tally == facts.tally(db, it.id) }
  }

  // The bars and lines are drawn from `earned`, which adds up to the same.
  claim if succeeds {
    every it in result.burdens { it.earned.sum(points => points else 0) == it.tally }
  }

  // The page pairs `earned` with `held`, so each entry has to be for the call in the same place.
  claim if succeeds {
    every it in result.burdens {
      it.earned.size == result.held.size and every at, shown in result.held {
        db.meetings.row(shown.id) is some(call)
          and (it.earned[at] else 0) == meeting.charge(call, it.id)
      }
    }
  }

  // A member always gets the chart, and it leaves out nobody who can be booked or has any points.
  claim succeeds == facts.is_on_team(db, user.id)
  claim if succeeds {
    every id: Text {
      if facts.is_bookable(db, id)
          or db.people.row(id)?.is_let_in == true and facts.tally(db, id) > 0 {
        any it in result.burdens { it.id == id }
      }
    }
  }

  viewer = access.viewer(db, user)
  saved = access.meetings(db, viewer)
  held_rows = saved.filter(row => row.1.status is :held(_)).sorted_by(row => row.1.booking.starts())
  (every_call, held) = (saved.map(row => copy row.1), held_rows.map(row => copy row.1))
  prove every id: Text { meeting.burden(held, id) == facts.tally(db, id) }

  roster = access.roster(db, viewer)
  prove every id: Text {
    if db.people.row(id) is some(person) and person.is_let_in {
      any (key, it) in roster { key == id and it.is_disabled == person.is_disabled }
    }
  }

  everyone = roster.map(((id, person)) => {
    is_bookable = not person.is_disabled and access.has_hours(db, viewer, id)
    (burden_of(id, person, every_call, held), is_bookable)
  })

  burdens = listed(everyone)
  prove every (it, _) in everyone { it.tally == facts.tally(db, it.id) }
  prove every (it, _) in everyone { it.earned.sum(points => points else 0) == it.tally }
  prove every id: Text {
    if db.people.row(id)?.is_let_in == true {
      any (it, is_bookable) in everyone { it.id == id and is_bookable == facts.is_bookable(db, id) }
    }
  }

  prove every (it, _) in everyone {
    if it.tally > 0 { it.earned.any(points => points is not none) }
  }

  Ledger {
    held: held_rows.map(((id, call)) => HeldCall {
      id,
      title: call.details.title,
      starts: call.booking.starts(),
    }),
    burdens,
  }
}

// Each burden comes with whether that person can be booked. Someone who can't is only listed if
// they have a history.
fn listed(everyone: [(Burden, Bool)]) -> List<Burden> {
  claim every shown in result {
    any (burden, _) in everyone { identical(burden, shown) }
  }

  claim every (burden, is_bookable) in everyone {
    if is_bookable or burden.earned.any(points => points is not none) {
      any shown in result { shown.id == burden.id }
    }
  }

  everyone
    .filter(
      ((burden, is_bookable)) => is_bookable or burden.earned.any(points => points is not none)
    )
    .map(((burden, _)) => copy burden)
    .sorted_by(burden => (-burden.tally, burden.name[..]))
}

fn burden_of(id: Str, person: Person, every_call: [Meeting], held: [Meeting]) -> Burden {
  claim result.id == id and result.has_left == person.is_disabled
  claim result.tally == meeting.burden(every_call, id)
  claim result.earned.sum(points => points else 0) == meeting.burden(held, id)
  claim result.earned.size == held.size
    and every at, call in held { (result.earned[at] else 0) == meeting.charge(call, id) }
  claim if meeting.burden(held, id) > 0 { result.earned.any(points => points is not none) }

  Burden {
    id,
    name: person.name,
    has_left: person.is_disabled,
    tally: meeting.tally_of(every_call, id),
    booked_points: meeting.booked_points_of(every_call, id),
    earned: held.map(call => if call.was_attended_by(id) {
      some(call.points_earned(id))
    } else {
      none
    }),
  }
}
