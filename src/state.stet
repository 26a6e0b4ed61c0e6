// What the server saves, and the rules that it follows. Rows are held in memory, and each change is
// synced to a log on disk before the reply is sent.
import unicode
import server/members
import server/private_rows { Private }
import server/saved_state
import server/store
import ../share/building { Building }
import ../share/lead { Lead, Outcome, Outreach }
import ../share/practice { Practice }
import ../share/texts { Line, Name, Note, Paragraph }
import ../share/timing { Day, LatestWord, Milestone, MilestoneKind, Schedule }
import ./names
import ./roles { Role }
import ./rules

pub data NameIndexes { key: store.Index<Text> }

// This isn't unique, since a withdrawn invitation leaves its name, and an older book may have
// twins.
pub NameIndexes is store.Indexes<Text, Name> {
  fn add_keys(edit self, _id: Text, name: Name) { @key.add(names.key(name)) }
}

pub data Architect { practice: Practice }

// `name` only puts them in order. `key` isn't unique, since an older book may have twins.
pub data ArchitectIndexes { name: store.Index<Text>, key: store.Index<Text> }

pub ArchitectIndexes is store.Indexes<Text, Architect> {
  fn add_keys(edit self, _id: Text, architect: Architect) {
    @name.add(unicode.name_key(architect.practice.name))
    @key.add(names.key(architect.practice.name))
  }
}

pub data Project {
  architect_id: Text,
  name: Name,
  place: Line,
  building: Building,
  schedule: Schedule,
  lead: Lead = Lead {},
  outreach: Outreach? = none,
  word: LatestWord = LatestWord {},
}

pub data ProjectIndexes {
  architect: store.Index<Text>,
  key: store.Index<(Text, Text)>,  // An older book may have twins here too.
  open_lead: store.Index<Text>,
}

pub ProjectIndexes is store.Indexes<Text, Project> {
  fn add_keys(edit self, _id: Text, project: Project) {
    @architect.add(project.architect_id)
    @key.add((project.architect_id, names.key(project.name)))
    if project.lead.closing is none and project.lead.assignee_id is some(id) { @open_lead.add(id) }
  }
}

// A frank account of why a lead ended as it did. Its owner is the lead's consultant, or "" if it
// had none.
pub data Debrief { text: Paragraph }

pub type Event =
  | recorded
  | corrected
  | dates_changed(kind: MilestoneKind, was: Milestone, now: Milestone)
  | assigned(assignee_id: Text)
  | taken_back
  | closed(Outcome)
  | reopened
  | called(day: Day, text: Paragraph, again: Day?)
  | noted(Note)
  | call_corrected(call_id: Text, was: Day, now: Day)
  | word_recorded(kind: MilestoneKind, revised: Day?)
  | word_withdrawn(kind: MilestoneKind)

pub data Entry { author_id: Text, at: Moment, event: Event }

pub type State {
  // By user id. Show these to others, and not email addresses.
  pub names: store.Table<Text, Name, store.InMemory, NameIndexes> = store.Table(),

  // By user id. This counts the changes that partners have made to each account, so that a late
  // Enable can't undo a newer Disable.
  pub account_revisions: store.Table<Text, Int> = store.Table(),

  // The id of whoever last sent each waiting invitation, by the id of the person who is invited.
  // Invitations from before senders were recorded have no row.
  pub invitations: store.Table<Text, Text> = store.Table(),
  pub architects: store.Table<Text, Architect, store.InMemory, ArchitectIndexes> = store.Table(),
  pub projects: store.Table<Text, Project, store.InMemory, ProjectIndexes> = store.Table(),
  pub debriefs: store.Table<Text, Private<Debrief>> = store.Table(),  // by project id
  pub history: store.Table<(Text, Text), Entry> = store.Table(),      // by project id and entry id
}

pub State is store.Tables

pub const database = saved_state.Database<State>.new()

// Users sign in with an email address that they've shown is theirs. Their session is in a cookie.
pub const store_options: saved_state.Options = saved_state.Options {
  members: members.Options {
    token_transport: :cookie,
    names: :confirmed_emails,
    // This lets a partner who leaves be disabled by another.
    top_role: Role.partner.rank(),
  },
}

pub State is saved_state.Stored {
  keeps_members = true
  keeps_jobs = true
  staff_role = Role.partner.rank()  // The lowest rank for an export that takes `Staff`.

  // This runs after every change, whichever mutation made it. If a rule is broken, nothing is
  // saved. `stet prove` shows that no mutation breaks those that have a `proved require`.
  fn rules(before: State, after: State, edit tx: saved_state.Tx) {
    // A new table won't compile until it's listed here, as a reminder to give it a rule.
    State {
      names: _,
      account_revisions: _,
      invitations: _,
      architects: _,
      projects: _,
      debriefs: _,
      history: _,
    } = after

    is_partner = tx.role >= Role.partner.rank()

    tx.guard_rule(
      "only a partner can set someone else's name",
      is_partner or rules.sets_only_own_name(before, after, tx.user_id),
    )

    kept_people = tx.keeps_rule(
      "no change gives two people the same name",
      rules.makes_no_twin_person(before, after, tx),
    )
    proved require kept_people

    kept_architects = tx.keeps_rule(
      "no change makes a second architect of the same name",
      rules.makes_no_twin_architect(before, after),
    )
    proved require kept_architects

    kept_projects = tx.keeps_rule(
      "no change gives an architect a second project of the same name",
      rules.makes_no_twin_project(before, after),
    )
    proved require kept_projects

    tx.guard_rule(
      "a new name has something visible in it",
      rules.gives_only_visible_names(before, after),
    )

    tx.guard_rule(
      "an account's revision only goes up",
      rules.raises_account_revisions(before, after),
    )

    tx.guard_rule(
      "an invitation is its last sender's for as long as it's waiting",
      rules.records_senders(before, after, tx),
    )

    tx.guard_rule(
      "an invitation only waits while its sender is a partner in the firm",
      rules.has_only_partners_invitations(after, tx),
    )

    kept_days = tx.keeps_rule(
      "nothing happens on a day that hasn't come",
      rules.has_only_past_days(before, after, tx.now),
    )
    proved require kept_days

    kept_assigning = tx.keeps_rule(
      "only a partner assigns a lead",
      is_partner or rules.assigns_nothing(before, after),
    )
    proved require kept_assigning

    kept_closing = tx.keeps_rule(
      "only the assigned consultant or a partner closes a lead, and in their own name",
      rules.closes_by_right(before, after, tx.user_id, is_partner),
    )
    proved require kept_closing

    kept_outcomes = tx.keeps_rule(
      "a closed lead stays as it is until a partner reopens it",
      rules.keeps_closed_leads(before, after, is_partner),
    )
    proved require kept_outcomes

    kept_debriefs = tx.keeps_rule(
      "a debrief comes and goes with its lead's outcome, and is its consultant's",
      rules.ties_debriefs_to_outcomes(before, after),
    )
    proved require kept_debriefs

    // Otherwise a lead could go back to how it was, and a stale decision would pass for a fresh
    // one.
    kept_revisions = tx.keeps_rule(
      "each change to a lead raises its revision",
      rules.raises_revisions(before, after),
    )
    proved require kept_revisions

    kept_calls = tx.keeps_rule(
      "only the assigned consultant or a partner logs a call",
      is_partner or rules.calls_only_own_leads(before, after, tx.user_id),
    )
    proved require kept_calls

    kept_corrections = tx.keeps_rule(
      "only a partner or an open lead's consultant corrects a call",
      is_partner or rules.corrects_only_own_open_leads(before, after, tx.user_id),
    )
    proved require kept_corrections

    kept_outreach = tx.keeps_rule(
      "a lead's first call, latest call and call-back agree with its history",
      rules.ties_outreach_to_history(before, after),
    )
    proved require kept_outreach

    kept_word = tx.keeps_rule(
      "word is recorded in one's own name, on a milestone that hasn't happened",
      rules.records_only_own_word(before, after, tx.user_id),
    )
    proved require kept_word

    // So word can't reach a delay or another project's estimates, and an edit can't lose word.
    kept_apart = tx.keeps_rule(
      "a project's word never changes along with its dates or its architect",
      rules.keeps_word_apart(before, after),
    )
    proved require kept_apart

    kept_history = tx.keeps_rule(
      "history is written in one's own name, and never rewritten",
      rules.keeps_history(before, after, tx.user_id),
    )
    proved require kept_history

    kept_deleting = tx.keeps_rule(
      "only a partner deletes a project or an architect",
      is_partner or rules.deletes_nothing(before, after),
    )
    proved require kept_deleting
  }

  fn invariants(before: State, after: State, edit checks: saved_state.Checks) {
    State { architects, projects, history, .. } = after

    has_architect = projects.all_new_values(
      before.projects,
      project => project.architect_id,
      id => architects.has(id),
    )
    kept_architect = checks.keeps_rule("every project has an architect", has_architect)
    proved require kept_architect

    leaves_no_projects = architects.all_changes(before.architects, (id, _, _) => {
      architects.has(id) or projects.count_by(it => it.architect, id) == 0
    })

    kept_projects = checks.keeps_rule("an architect who has projects stays", leaves_no_projects)
    proved require kept_projects

    leaves_no_history = projects.all_changes(before.projects, (id, _, project) => {
      project is not none or history.count_under(id) == 0
    })

    kept_tidy = checks.keeps_rule("a deleted project leaves no history", leaves_no_history)
    proved require kept_tidy
  }
}
