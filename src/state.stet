// What the server saves, and the rules that it follows. Rows are held in memory, and each change is
// synced to a log on disk before the reply is sent.
import time
import unicode
import server/members
import server/saved_state
import server/store
import ../share/building { Building }
import ../share/practice { Practice }
import ../share/texts { Line, Name }
import ../share/timing { Day, Schedule }
import ./roles { Role }

pub data Architect { practice: Practice }

pub data ArchitectIndexes { name: store.Index<Text> }

pub ArchitectIndexes is store.Indexes<Text, Architect> {
  fn add_keys(edit self, _id: Text, architect: Architect) {
    @name.add_unique(unicode.name_key(architect.practice.name))
  }
}

pub data Project {
  architect_id: Text,
  name: Name,
  place: Line,
  building: Building,
  schedule: Schedule,
}

pub data ProjectIndexes { architect: store.Index<Text>, name: store.Index<(Text, Text)> }

pub ProjectIndexes is store.Indexes<Text, Project> {
  fn add_keys(edit self, _id: Text, project: Project) {
    @architect.add(project.architect_id)
    @name.add_unique((project.architect_id, unicode.name_key(project.name)))
  }
}

pub type State {
  // By user id. Show these to others, and not email addresses.
  pub names: store.Table<Text, Name> = store.Table(),
  pub architects: store.Table<Text, Architect, store.InMemory, ArchitectIndexes> = store.Table(),
  pub projects: store.Table<Text, Project, store.InMemory, ProjectIndexes> = store.Table(),
}

pub State is store.Tables

pub const database = saved_state.Database<State>.new()

// Users sign in with an email address that they've shown is theirs. Their session is in a cookie.
pub const store_options: saved_state.Options = saved_state.Options {
  members: members.Options {
    token_transport: :cookie,
    names: :confirmed_emails,
    // This lets a partner who leaves be disabled by another.
    top_role: Role.partner.rank(),
  },
}

pub State is saved_state.Stored {
  keeps_members = true
  keeps_jobs = true
  staff_role = Role.partner.rank()  // The lowest rank for an export that takes `Staff`.

  // This runs after every change, whichever mutation, job or sign-up made it. If a rule is broken,
  // nothing is saved. To add a rule, copy one of these, and test it in state.tests.
  fn rules(before: State, after: State, edit tx: saved_state.Tx) {
    // A new table won't compile until it's listed here. Give it a rule, or write `name: _`.
    State { names, architects: _, projects } = after

    only_own_name = names.all_changes(before.names, (member_id, _, _) => member_id == tx.user_id)
    tx.guard_rule(
      "only a partner can set someone else's name",
      only_own_name or tx.role >= Role.partner.rank(),
    )

    only_past_days = projects.all_new_values(
      before.projects,
      project => project.schedule.funding.actual,
      actual => has_come(actual, tx.now),
    )
      and projects.all_new_values(
        before.projects,
        project => project.schedule.layout.actual,
        actual => has_come(actual, tx.now),
      )
    tx.guard_rule("nothing happens on a day that hasn't come", only_past_days)
  }

  fn invariants(before: State, after: State, edit checks: saved_state.Checks) {
    State { architects, projects, .. } = after

    has_architect = projects.all_new_values(
      before.projects,
      project => project.architect_id,
      id => architects.has(id),
    )
    kept_architect = checks.keeps_rule("every project has an architect", has_architect)
    proved require kept_architect
  }
}

// A rule can't see the firm's time zone, so this allows for any. The mutations test the exact day.
fn has_come(day: Day?, now: Moment) -> Bool { (day else return true) <= time.date(now + 24h) }
