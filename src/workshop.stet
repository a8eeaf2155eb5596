// The chairmaker's settings, which everyone may read.
import calls { Edit }
import time { Date }
import tzdata
import server/backend { Now, Staff, User }
import ../share/drying { Tolerance }
import ./state { DaysBetween, State }

// `zone` is none if its field was left blank.
pub data Settings { tolerance: Tolerance, days_between: DaysBetween, zone: Text? }

fn shown(saved: state.Settings) -> Settings {
  Settings { tolerance: saved.tolerance, days_between: saved.days_between, zone: saved.zone }
}

export query settings(_: User, db: State) -> Settings { shown(db.settings) }

export query today(_: User, db: State, now: Now) -> Date { db.settings.day_at(now) }

// This takes the store only because a page asks again every few seconds for a query that doesn't.
export query zone_names(_: Staff, _db: State) -> List<Text> { tzdata.names() }

export mutation change(_: Staff, edit db: State, typed: Edit<Settings>) -> Settings {
  Settings { tolerance, days_between, zone: chosen } = typed.over(shown(db.settings))
  zone = chosen else ""
  if tzdata.load(zone) is none {
    fail calls.invalid("Choose a time zone from the list, such as Europe/London.")
  }

  db.settings = state.Settings { tolerance, days_between, zone }
  shown(db.settings)
}
