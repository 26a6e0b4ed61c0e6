// Finds projects by what people have written about them: notes, calls and debriefs.
import time { Date }
import unicode
import server/backend { ServerZone, User }
import ../share/texts { Phrase }
import ./access { Actor }
import ./book
import ./call_log
import ./state { Project, State }

const max_shown = 20

pub type Source = note | call | debrief

// `entry_id` is that of the history entry that it was saved with, so a later one sorts after it.
pub data Writing { source: Source, day: Date, entry_id: Text, text: Text }

// `count` is how many of the project's texts match, and `newest` is the newest of those.
pub data Hit { key id: Text, name: Text, architect: Text, count: Int, newest: Writing }

// `total` includes the projects that there was no room for in `hits`.
pub data Found { total: Int, hits: List<Hit> }

export query find(user: User, db: State, zone: ServerZone, phrase: Phrase) -> Found {
  (actor, wanted) = (access.reader(user), unicode.name_key(phrase))
  projects = db.projects.all().to_list()
  var hits = projects.filter_map(((id, project)) => hit_for(db, actor, zone, id, project, wanted))
  total = hits.size
  hits.sort_by(
    hit => (
      -hit.newest.day.day_number(),
      unicode.name_key(hit.name),
      unicode.name_key(hit.architect),
    )
  )
  hits.truncate(max_shown)
  Found { total, hits }
}

// `wanted` is the phrase's `name_key`, which has no case and no spaces around it.
fn hit_for(
  db: State,
  actor: Actor,
  zone: ServerZone,
  id: Str,
  project: Project,
  wanted: Str,
) -> Hit? {
  var matches = notes_and_calls(db, zone, id)
  if readable_debrief(db, actor, id, project) is some(debrief) { matches.push(debrief) }
  matches.retain(it => unicode.name_key(it.text).contains(wanted))
  newest = try matches.max_by(it => (it.day, it.entry_id[..]))
  architect = book.practice_of(db, project).name
  Hit { id, name: project.name, architect, count: matches.size, newest }
}

fn notes_and_calls(db: State, zone: ServerZone, id: Str) -> List<Writing> {
  entries = call_log.entries_of(db, id)
  corrected = call_log.corrected_days(entries)
  entries.filter_map((((_, entry_id), entry)) => match entry.event {
    :noted(text) => Writing { source: :note, day: zone.to_local(entry.at).date, entry_id, text }
    :called(logged, text, _) => Writing {
      source: :call,
      day: corrected.get(entry_id) else logged,
      entry_id,
      text,
    }
    else => none
  })
}

// A colleague's debrief isn't searched at all, since even a count would give its words away.
fn readable_debrief(db: State, actor: Actor, id: Str, project: Project) -> Writing? {
  text = try access.debrief(actor, try db.debriefs.get(id))
  closing = project.lead.closing else panic("only a closed lead has a debrief")
  ((_, entry_id), _) = call_log.entries_of(db, id).last_where(((_, it)) => it.event is :closed(_))
    else panic("closing a lead leaves an entry")
  Writing { source: :debrief, day: closing.day, entry_id, text }
}
