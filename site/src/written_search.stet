// The search of what people have written about projects.
import locale
import ../../share/texts { Phrase }
import ../../src/search { Found, Hit, Source }

// These outlive the screen, so that a search is still there after a look at one of its projects.
var typed = ""
var sought: Phrase? = none

fn look_for(phrase: Phrase) { @sought = phrase }

pub view WrittenSearch() {
  <div class="written stack">
    <form
      role="search"
      on.submit={
        @sought = none  // so that a phrase that's refused isn't left over another's results
        look_for(form)
      }
    >
      <label for="phrase">"Search what was written"</label>
      <div class="field">
        <input
          type="search"
          id="phrase"
          name="phrase"
          placeholder="In notes, calls and debriefs"
          value={edit @typed}
          on.input={if value.is_empty() { @sought = none }}
        />
      </div>
      <button>"Find"</button>
    </form>
    if @sought is some(phrase) { <Results phrase={phrase}/> }
  </div>
}

view Results(phrase: Phrase) {
  live found = Server.search.find(phrase)

  <div class="card stack">
    <div class="row tally">
      <strong role="status">
        if @found.failure is some(failure) {
          {failure.message}
        } else if @found is some(found) {
          {how_many(found, phrase.trim())}
        } else {
          "Searching…"
        }
      </strong>
      <button class="ghost small end" on.click={(@typed, @sought) = ("", none)}>"Clear"</button>
    </div>
    if @found is some(found) and not found.hits.is_empty() {
      <ol>
        for hit in found.hits { <HitRow hit={hit}/> }
      </ol>
    }
  </div>
}

view HitRow(hit: Hit) {
  <li>
    <a href="/projects/{hit.id}">{hit.name}</a>
    <small class="subline">
      "{hit.architect} · {hit.count.with_noun("matching text", "matching texts")}"
    </small>
    <p class="typed">{hit.newest.text}</p>
    <small class="muted">
      "{source_label(hit.newest.source)} on {locale.date(hit.newest.day)}"
    </small>
  </li>
}

// This names the phrase, since the box may have been typed in again.
fn how_many(found: Found, phrase: Str) -> Text {
  if found.total == 0 { return "Nothing was found for “{phrase}”." }
  counted = "Found {found.total.with_noun("project", "projects")} for “{phrase}”."
  if found.hits.size == found.total { return counted }
  "{counted} These are the first {found.hits.size}."
}

table source_label(source: Source) -> Str {
  :note    => "Note"
  :call    => "Call"
  :debrief => "Debrief"
}
