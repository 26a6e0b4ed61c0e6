// What the server saves, and the rules that it follows. Rows are held in memory, and each change is
// synced to a log on disk before the reply is sent.
import unicode
import server/members
import server/saved_state
import server/store
import ../share/practice { Practice }
import ../share/texts { Name }
import ./roles { Role }

pub data Architect { practice: Practice }

pub data ArchitectIndexes { name: store.Index<Text> }

pub ArchitectIndexes is store.Indexes<Text, Architect> {
  fn add_keys(edit self, _id: Text, architect: Architect) {
    @name.add_unique(unicode.name_key(architect.practice.name))
  }
}

pub type State {
  // By user id. Show these to others, and not email addresses.
  pub names: store.Table<Text, Name> = store.Table(),
  pub architects: store.Table<Text, Architect, store.InMemory, ArchitectIndexes> = store.Table(),
}

pub State is store.Tables

pub const database = saved_state.Database<State>.new()

// Users sign in with an email address that they've shown is theirs. Their session is in a cookie.
pub const store_options: saved_state.Options = saved_state.Options {
  members: members.Options {
    token_transport: :cookie,
    names: :confirmed_emails,
    // This lets a partner who leaves be disabled by another.
    top_role: Role.partner.rank(),
  },
}

pub State is saved_state.Stored {
  keeps_members = true
  keeps_jobs = true
  staff_role = Role.partner.rank()  // The lowest rank for an export that takes `Staff`.

  // This runs after every change, whichever mutation, job or sign-up made it. If a rule is broken,
  // nothing is saved. To add a rule, copy one of these, and test it in state.tests.
  fn rules(before: State, after: State, edit tx: saved_state.Tx) {
    // A new table won't compile until it's listed here. Give it a rule, or write `name: _`.
    State { names, architects: _ } = after

    only_own_name = names.all_changes(before.names, (member_id, _, _) => member_id == tx.user_id)
    tx.guard_rule(
      "only a partner can set someone else's name",
      only_own_name or tx.role >= Role.partner.rank(),
    )
  }
}
