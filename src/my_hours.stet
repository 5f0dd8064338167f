// A person's own clock and ratings. Nothing here takes an id, so nobody can name someone else's.
import calls { Edit }
import tzdata
import server/backend { Tx, User }
import server/private_rows { Private }
import ../share/hours { Hours, Offset, Ratings, ZoneName, usual_ratings }
import ./access
import ./facts
import ./state { State }

// The zone is plain text here, so that the page needn't download every zone's rules to check it.
pub data HoursForm { offset: Offset, ratings: Ratings, zone: Text? = none }
pub data MyHours { shown: HoursForm, is_saved: Bool }

// What the form starts from, until someone has saved their own.
const usual = HoursForm { offset: 0, ratings: usual_ratings }

export query get(user: User, db: State) -> MyHours {
  saved = access.own_hours(db, user) else return MyHours { shown: usual, is_saved: false }
  shown = HoursForm { offset: saved.offset, ratings: saved.ratings, zone: saved.zone }
  MyHours { shown, is_saved: true }
}

export query zone_names(_: User) -> List<Text> { tzdata.names() }

export mutation save(
  user: User,
  edit db: State,
  edit tx: Tx,
  change: Edit<HoursForm>,
) -> HoursForm {
  // The hours that the planner will go by are those that were sent.
  claim if succeeds {
    facts.saved_hours(db, tx.user_id) is some(it)
      and (it.offset, it.ratings, it.zone) == (result.offset, result.ratings, result.zone)
      and result == (change.over(get(user, old db).shown) catch _ { never })
  }

  edited = change.over(get(user, db).shown)
  zone = edited.zone.map(name => {
    ZoneName.of(name) else fail calls.invalid("That time zone isn't known.", field: "zone")
  })

  saved = Hours { offset: edited.offset, ratings: edited.ratings, zone }
  db.hours.put(tx.user_id, Private(tx.user_id, saved))
  edited
}
