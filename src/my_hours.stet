// A person's own offset and ratings. Nothing here takes an id, so nobody can name someone else's.
import calls { Edit }
import server/backend { Tx, User }
import server/private_rows { Private }
import ../share/hours { Hours, Offset, Ratings, usual_ratings }
import ./access
import ./facts
import ./state { State }

pub data HoursForm { offset: Offset, ratings: Ratings }
pub data MyHours { shown: HoursForm, is_saved: Bool }

// What the form starts from, until someone has saved their own.
const usual = HoursForm { offset: 0, ratings: usual_ratings }

export query get(user: User, db: State) -> MyHours {
  saved = access.own_hours(db, user) else return MyHours { shown: usual, is_saved: false }
  MyHours { shown: HoursForm { offset: saved.offset, ratings: saved.ratings }, is_saved: true }
}

export mutation save(
  user: User,
  edit db: State,
  edit tx: Tx,
  change: Edit<HoursForm>,
) -> HoursForm {
  // The hours that the planner will go by are those that were sent.
  claim if succeeds {
    facts.saved_hours(db, tx.user_id) == Hours { offset: result.offset, ratings: result.ratings }
      and result == (change.over(get(user, old db).shown) catch _ { never })
  }

  edited = change.over(get(user, db).shown)
  saved = Hours { offset: edited.offset, ratings: edited.ratings }
  db.hours.put(tx.user_id, Private(tx.user_id, saved))
  edited
}
