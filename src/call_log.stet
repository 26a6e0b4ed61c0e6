// A project's calls, as its history tells them. No entry is rewritten, so a call's day is the one
// in its latest correction, or else the one that it was logged with.
import ../share/lead { Call, Outreach }
import ../share/timing { Day }
import ./state { Entry, State }
import ./truth

// They come in the order that they were logged.
pub fn list(db: State, project_id: Str) -> List<Call> {
  claim identical(result, truth.calls_of(db, project_id))

  entries = entries_of(db, project_id)
  corrected = corrected_days(entries)
  entries.filter_map((((_, id), entry)) => {
    :called(day, _, again) = entry.event else return none
    Call { id, day: corrected.get(id) else day, again }
  })
}

pub fn outreach(db: State, project_id: Str) -> Outreach? {
  claim lead.sums_up(result, truth.calls_of(db, project_id))

  Outreach.of(list(db, project_id))
}

pub fn entries_of(db: State, project_id: Str) -> List<((Text, Text), Entry)> {
  claim identical(result, truth.history_of(db, project_id))

  found = db.history.all().under(project_id).to_list()

  // The walk and a search of the whole table find the same rows, and both go in the order of keys.
  spec wanted = truth.history_of(db, project_id)
  prove found.strictly_sorted((a, b) => a.0 < b.0)
  prove db.history.entries().strictly_sorted((a, b) => a.0 < b.0)
  prove wanted.strictly_sorted((a, b) => a.0 < b.0)
  prove every x in found {
    any y in db.history.entries() { identical(x, y) }
  }

  prove every x in found {
    any y in wanted { identical(x, y) }
  }

  prove every x in wanted {
    any y in found { identical(x, y) }
  }

  proof same_members_sorted(found, wanted, (a, b) => a.0 < b.0)
  found
}

// By the id of the call's entry.
pub fn corrected_days(entries: [((Text, Text), Entry)]) -> Map<Text, Day> {
  claim every id: Text { result.get(id) == truth.corrections_of(entries, id).last() }

  var days = Map<Text, Day>()
  for (_, entry) in entries {
    if entry.event is :call_corrected(call_id, _, day) { days[call_id] = day }
  }

  days
}
