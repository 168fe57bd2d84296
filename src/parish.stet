// The parish's name, and how a resident reaches its clerk.
import calls { Edit }
import server/backend { Staff }
import ./records { ParishDetails }
import ./state { State }

export query details(db: State) -> ParishDetails by anyone { db.parish.details }

export mutation save(_: Staff, edit db: State, change: Edit<ParishDetails>) -> ParishDetails {
  typed = change.over(db.parish.details)
  typed.contact().check("phone", saved_phone: db.parish.details.phone)
  db.parish.details = typed
  db.parish.details
}
