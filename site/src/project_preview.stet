// What the project form says of its project's dates, before that's saved.
import editing { Draft }
import ../../share/timing { LatestWord, Schedule, TrackRecord, is_out_of_date }
import ../../src/architects { ListedArchitect }
import ../../src/book { Summary }
import ../../src/projects { Details }

// `others` has every project apart from this one.
pub helper preview_of(
  details: Draft<Details>,
  architects: [ListedArchitect],
  others: [Summary],
  word: LatestWord = LatestWord {},
) {
  pub live architect = architects.first_where(it => details.architect_id.value() == some(it.id))
  live saved_delays = timing.delays_in(schedules_of(@architect?.id, others))

  // Each is none until its dates make sense, so one can count before the other has been typed.
  live funding = details.schedule.funding.value()
  live layout = details.schedule.layout.value()
  live typed_delays = [@funding, @layout].filter_map(it => it?.delay())

  // The record that the architect will have once the form is saved.
  pub live record = TrackRecord.of(@saved_delays + @typed_delays)
  pub live opens = @funding?.expected(word.funding, @record.typical_delay)
  pub live closes = @layout?.expected(word.layout, @record.typical_delay)
  pub live needs_date = (@opens, @closes) is (some(from), some(to)) and is_out_of_date(from, to)
}

fn schedules_of(architect_id: Text?, all: [Summary]) -> List<Schedule> {
  all.filter_map(it => if architect_id == it.architect_id { some(it.schedule) } else { none })
}
