// Finds projects by what people have written about them: notes, calls and debriefs.
import time { Date }
import unicode
import server/backend { ServerZone, User }
import ../share/texts { Phrase }
import ./access
import ./book
import ./call_log
import ./state { Project, State }
import ./truth

const max_shown = 20

pub type Source = note | call | debrief

// `entry_id` is that of the history entry that it was saved with, so a later one sorts after it.
pub data Writing { source: Source, day: Date, entry_id: Text, text: Text }

// `count` is how many of the project's texts match, and `newest` is the newest of those.
pub data Hit { key id: Text, name: Text, architect: Text, count: Int, newest: Writing }

// `total` includes the projects that there was no room for in `hits`.
pub data Found { total: Int, hits: List<Hit> }

// `debrief` is none if there isn't one, or if the person who is searching may not read it.
data Searched { id: Text, project: Project, debrief: Text? }

export query find(user: User, db: State, zone: ServerZone, phrase: Phrase) -> Found {
  claim succeeds and result.hits.all_distinct(it => it.id)
  claim succeeds and every hit in result.hits {
    truth.has_phrase(hit.newest.text, phrase)
      and truth.is_hit(db, zone, phrase, hit, truth.debrief_for(db, user, hit.id))
  }

  claim succeeds
    and result.total
      == db.projects.entries().count(((id, _)) => truth.is_found(db, user, zone, phrase, id))
  claim succeeds and result.hits.size == min(result.total, 20)
  claim succeeds
    and every i in 1..result.hits.size { may_come_before(result.hits[i - 1], result.hits[i]) }

  // A project is only left out for want of room, and never in favor of one that comes after it.
  claim succeeds and every (id, _) in db.projects.entries() {
    not truth.is_found(db, user, zone, phrase, id)
      or (any hit in result.hits { hit.id == id })
      or any missed: Hit {
        missed.id == id
          and truth.is_hit(db, zone, phrase, missed, truth.debrief_for(db, user, id))
          and result.hits.size == 20
          and may_come_before(result.hits[19], missed)
      }
  }

  // A colleague's debrief isn't searched at all, since even a count would give its words away.
  // They're all fetched here, as privacy.stet's proof couldn't follow a read inside the loop.
  actor = access.reader(user)
  rows = db.projects.all().to_list()
  projects = rows.map(((id, project)) => Searched {
    id,
    project,
    debrief: if db.debriefs.get(id) is some(stored) { access.debrief(actor, stored) } else { none },
  })

  hits = all_hits(db, zone, phrase, projects)
  Found { total: hits.size, hits: first_in_order(hits) }
}

fn first_in_order(all: [Hit]) -> List<Hit> {
  proved require all.all_distinct(it => it.id)
  claim result.size == min(all.size, 20) and result.all_distinct(it => it.id)
  claim every shown in result {
    any hit in all { identical(hit, shown) }
  }

  claim every i in 1..result.size { may_come_before(result[i - 1], result[i]) }
  claim every hit in all {
    (any shown in result { shown.id == hit.id })
      or (result.size == 20 and may_come_before(result[19], hit))
  }

  var hits = all.sorted_by(
    hit => (
      -hit.newest.day.day_number(),
      unicode.name_key(hit.name),
      unicode.name_key(hit.architect),
    )
  )
  hits.truncate(max_shown)
  hits
}

spec fn may_come_before(first: Hit, second: Hit) -> Bool {
  if first.newest.day != second.newest.day { return first.newest.day > second.newest.day }
  (first_name, second_name) = (unicode.name_key(first.name), unicode.name_key(second.name))
  if first_name != second_name { return first_name < second_name }
  unicode.name_key(first.architect) <= unicode.name_key(second.architect)
}

fn all_hits(db: State, zone: ServerZone, phrase: Str, projects: [Searched]) -> List<Hit> {
  proved require projects.all_distinct(it => it.id)
  proved require every it in projects { identical(db.projects.row(it.id), some(it.project)) }
  claim result.all_distinct(it => it.id)
  claim every hit in result {
    any it in projects { is_hit_for(db, zone, phrase, it, hit) }
  }

  claim result.size == projects.count(it => has_matches(db, zone, phrase, it))
  claim every it in projects {
    if has_matches(db, zone, phrase, it) {
      any hit in result { is_hit_for(db, zone, phrase, it, hit) }
    }
  }

  var hits = List<Hit>()
  for done, searched in projects {
    invariant hits.all_distinct(it => it.id)
    invariant every hit in hits {
      any i in 0..done { is_hit_for(db, zone, phrase, projects[i], hit) }
    }

    invariant hits.size == projects[..done].count(it => has_matches(db, zone, phrase, it))
    invariant every i in 0..done {
      if has_matches(db, zone, phrase, projects[i]) {
        any hit in hits { is_hit_for(db, zone, phrase, projects[i], hit) }
      }
    }

    if hit_for(db, zone, phrase, searched) is some(hit) { hits.push(hit) }
  }

  hits
}

spec fn has_matches(db: State, zone: ServerZone, phrase: Str, searched: Searched) -> Bool {
  not truth.matches_of(db, zone, phrase, searched.id, searched.debrief).is_empty()
}

spec fn is_hit_for(db: State, zone: ServerZone, phrase: Str, searched: Searched, hit: Hit) -> Bool {
  hit.id == searched.id
    and truth.has_phrase(hit.newest.text, phrase)
    and truth.is_hit(db, zone, phrase, hit, searched.debrief)
}

fn hit_for(db: State, zone: ServerZone, phrase: Str, searched: Searched) -> Hit? {
  proved require identical(db.projects.row(searched.id), some(searched.project))
  claim (result is not none) == has_matches(db, zone, phrase, searched)
  claim if result is some(hit) { is_hit_for(db, zone, phrase, searched, hit) }

  Searched { id, project, debrief } = searched
  var matches = notes_and_calls(db, zone, id)
  if debrief is some(text) { matches.push(dated_debrief(db, id, project, text)) }
  wanted = unicode.name_key(phrase)  // This has no case, and no spaces around it.
  matches.retain(it => unicode.name_key(it.text).contains(wanted))
  newest = try matches.max_by(it => (it.day, it.entry_id[..]))
  architect = book.practice_of(db, project).name
  Hit { id, name: project.name, architect, count: matches.size, newest }
}

fn notes_and_calls(db: State, zone: ServerZone, id: Str) -> List<Writing> {
  claim identical(result, truth.notes_and_calls_of(db, zone, id))

  entries = call_log.entries_of(db, id)
  corrected = call_log.corrected_days(entries)
  entries.filter_map((((_, entry_id), entry)) => match entry.event {
    :noted(text) => Writing { source: :note, day: zone.to_local(entry.at).date, entry_id, text }
    :called(logged, text, _) => Writing {
      source: :call,
      day: corrected.get(entry_id) else logged,
      entry_id,
      text,
    }
    else => none
  })
}

fn dated_debrief(db: State, id: Str, project: Project, text: Str) -> Writing {
  proved require identical(db.projects.row(id), some(project))
  claim identical(some(result), truth.dated_debrief(db, id, text))

  closing = project.lead.closing else panic("only a closed lead has a debrief")
  ((_, entry_id), _) = call_log.entries_of(db, id).last_where(((_, it)) => it.event is :closed(_))
    else panic("closing a lead leaves an entry")
  Writing { source: :debrief, day: closing.day, entry_id, text }
}
