// The parish's name, and how a resident reaches its clerk.
import calls { Edit }
import server/backend { Staff }
import ../share/dialling
import ./records { ParishDetails }
import ./state { State }

export query details(db: State) -> ParishDetails by anyone { db.parish.details }

export mutation save(_: Staff, edit db: State, change: Edit<ParishDetails>) -> ParishDetails {
  typed = change.over(db.parish.details)
  typed.contact().check_is_short()
  if typed.phone != db.parish.details.phone { dialling.check(typed.phone, "phone") }
  db.parish.details = typed
  db.parish.details
}
