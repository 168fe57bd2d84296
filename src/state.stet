// What the server saves, and the rules that it follows. Rows are held in memory, and each change is
// synced to a log on disk before the reply is sent.
import server/members
import server/saved_state
import server/store
import ./records { Body, BodyId, BodyIndexes, Name, Thing, ThingId, ThingIndexes }
import ./roles { Role }
import ./rules { Author }

pub type State {
  // By user id. Show these to others, and not email addresses.
  pub names: store.Table<Text, Name> = store.Table(),
  pub things: store.Table<ThingId, Thing, store.InMemory, ThingIndexes> = store.Table(),
  pub bodies: store.Table<BodyId, Body, store.InMemory, BodyIndexes> = store.Table(),
  pub bodies_added: Int = 0,  // so that a removed body's id isn't used again
}

pub State is store.Tables

pub const database = saved_state.Database<State>.new()

// Users sign in with an email address that they've shown is theirs. Their session is in a cookie.
pub const store_options: saved_state.Options = saved_state.Options {
  members: members.Options {
    token_transport: :cookie,
    names: :confirmed_emails,
    // So that a clerk who leaves can be removed by another.
    top_role: Role.clerk.rank(),
  },
}

pub State is saved_state.Stored {
  keeps_members = true
  keeps_jobs = true
  staff_role = Role.clerk.rank()  // The lowest rank for an export that takes `Staff`.

  // This runs after every change. If a rule is broken, nothing is saved.
  fn rules(before: State, after: State, edit tx: saved_state.Tx) {
    State { names, things, bodies, bodies_added: _ } = after
    author = Author { id: tx.user_id, is_clerk: tx.role >= Role.clerk.rank() }

    own_name = names.all_changes(before.names, (id, _, _) => author.may_change(id))
    tx.guard_rule("only the clerk can set someone else's name", own_name)

    own_things = things.all_changes(before.things, (_, was, now) => author.may_save_thing(was, now))
    tx.guard_rule(
      "only the clerk can change someone else's thing, and nobody can remove one",
      own_things,
    )

    own_bodies = bodies.all_changes(before.bodies, (_, was, now) => author.may_save_body(was, now))
    tx.guard_rule("only the clerk can change someone else's body", own_bodies)
  }
}
