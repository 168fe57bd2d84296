// Councillors' working notes, which visitors never see.
import server/backend { Tx, User }
import server/private_rows { Private }
import ./access
import ./account
import ./records { Note, NoteText, ThingId }
import ./state { State }

pub data ShownNote { key id: Text, text: Text, author: Text, written_at: Moment, may_strike: Bool }

// The newest comes first.
pub fn of_thing(db: State, user: User, thing: ThingId) -> List<ShownNote> {
  db.notes.all().under(thing).reversed().map(row => {
    stored = row.value()
    note = access.read_note(user, stored)
    ShownNote {
      id: row.key().1,
      text: note.text,
      author: account.name_of(db, stored.owner),
      written_at: note.written_at,
      may_strike: access.may_change(user, stored.owner),
    }
  })
}

export mutation add(user: User, edit db: State, edit tx: Tx, thing: ThingId, text: NoteText) {
  _ = access.thing(db, user, thing)
  db.notes.insert((thing, tx.new_id()), Private(user.id, Note { text, written_at: tx.now }))
}

// Unlike a reply, a struck note is removed, since it may name a resident and nothing depends on it.
export mutation strike(user: User, edit db: State, thing: ThingId, id: Text) {
  stored = db.notes.get((thing, id)) else return
  access.check_may_strike(user, stored.owner)
  db.notes.remove((thing, id))
}
