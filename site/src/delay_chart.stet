// The evidence for an architect's typical delay: a bar for each completed milestone, newest first.
import locale
import time { Date }
import ../../share/timing { MilestoneKind }
import ../../src/book { Summary }
import ./wording

data Slip { project_id: Text, project: Text, kind: MilestoneKind, actual: Date, delay: Int }

fn slips_in(projects: [Summary]) -> List<Slip> {
  var slips = List<Slip>()
  for project in projects {
    for kind in MilestoneKind.all {
      milestone = project.schedule.milestone(kind)
      (some(actual), some(delay)) = (milestone.actual, milestone.delay()) else continue
      slips.push(Slip { project_id: project.id, project: project.name, kind, actual, delay })
    }
  }

  slips.sorted_by(slip => -slip.actual.day_number())
}

// The range of delays that's drawn. It always has zero in it, and is never empty.
data Scale { low: Int, high: Int }

fn scale_for(delays: [Int]) -> Scale {
  Scale { low: min(0, delays.min() else 0), high: max(1, delays.max() else 0) }
}

fn Scale.percent(self, delay: Int) -> F64 { 100.0 * F64(delay - @low) / F64(@high - @low) }

pub view DelayChart(projects: [Summary], median: Int) {
  live slips = slips_in(projects)
  live scale = scale_for(@slips.map(slip => slip.delay))

  <ul>
    for slip in @slips key (slip.project_id, slip.kind) {
      <li class="slip">
        <div>
          <a href="/projects/{slip.project_id}">{slip.project}</a>
          <small class="subline">"{slip.kind.label}, {locale.date(slip.actual)}"</small>
        </div>
        <div class="plot" aria-hidden="true">
          <i class="zero" style.left="{@scale.percent(0).round_to(1)}%"></i>
          <i
            class="bar"
            class.early={slip.delay < 0}
            style.left="{@scale.percent(min(0, slip.delay)).round_to(1)}%"
            style.right="{(100.0 - @scale.percent(max(0, slip.delay))).round_to(1)}%"
          ></i>
          <i class="median" style.left="{@scale.percent(median).round_to(1)}%"></i>
        </div>
        <span class="delay">{wording.lateness(slip.delay)}</span>
      </li>
    }
  </ul>
  <small class="muted">"The amber line is the median, which their estimates allow for."</small>
}
