// The parish's name, and how a resident reaches its clerk.
import calls { Edit }
import server/backend { Staff }
import ./records { ParishDetails }
import ./state { State }

export query details(db: State) -> ParishDetails by anyone { db.parish.details }

export mutation save(_: Staff, edit db: State, change: Edit<ParishDetails>) -> ParishDetails {
  db.parish.details = change.over(db.parish.details)
  db.parish.details.contact().check_is_short()
  db.parish.details
}
