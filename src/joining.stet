// Recording that a chair has been put together. This is for good, as the joints are.
import calls { Seen }
import server/backend { Tx, User }
import ./access
import ./chairs { Chair, Plan }
import ./state { Joining, State }

export mutation join(user: User, edit db: State, edit tx: Tx, seen: Seen<Plan>) {
  spec chair_id = seen.value.id
  spec settings = (old db).settings
  spec joining = Joining { day: settings.day_at(old tx.now), tolerance: settings.tolerance }
  claim succeeds
    == (access.is_open_chair(old db, user, chair_id)
      and (old db).chairs.row(chair_id) is some(was)
      and (old db).is_ready(chair_id, was.details.parts)
      and seen.value == chairs.plan(old db, chair_id, was))
  claim if succeeds {
    (old db).chairs.row(chair_id) is some(was)
      and db.differs_by_chair(old db, chair_id, state.Chair { ..was, joined: joining })
  }

  id = seen.value.id
  var saved = access.chair_to_change(db, user, id)
  if not db.is_ready(id, saved.details.parts) {
    fail calls.invalid(why_not_ready(chairs.one(user, db, id)))
  }

  seen.check_unchanged(chairs.plan(db, id, saved))
  saved.joined = Joining { day: db.settings.day_at(tx.now), tolerance: db.settings.tolerance }
  db.chairs.put(id, saved)
}

fn why_not_ready(chair: Chair) -> Text {
  if chair.holdup is some(bundle) {
    return "It can't be joined yet, because No. {bundle.number} isn't dry."
  }

  missing = chair.missing.map(part => Text(part.name)).join(" or ")
  "It can't be joined yet, because it has no {missing}."
}
