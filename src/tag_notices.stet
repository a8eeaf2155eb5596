// The notices about spares' tags. A joining saves one for whoever did it, so that it doesn't depend
// on their page staying open, or on its hearing the reply.
import server/backend { User }
import ./access
import ./dividing { NewTag }
import ./state { State }

// A notice as the page shows it. `number` is the first of its tags.
pub data ShownNotice { key number: Int, tags: List<NewTag> }

// Oldest first.
export query list(user: User, db: State) -> List<ShownNotice> {
  claim succeeds and every it in result { db.notices.row((user.id, it.number))?.tags == it.tags }
  claim succeeds and every number: Int {
    db.notices.row((user.id, number)) is none or any it in result { it.number == number }
  }

  access.own_notices(db, user)
    .map((((_, number), saved)) => ShownNotice { number, tags: saved.tags })
}

// It may already have been dismissed in another tab.
export mutation dismiss(user: User, edit db: State, number: Int) {
  claim succeeds and db.notices.row((user.id, number)) is none
  claim db.notices.differs_only_at(old db.notices, (user.id, number))
  claim identical(db, State { ..old db, notices: db.notices })

  db.notices.remove((user.id, number))
}
