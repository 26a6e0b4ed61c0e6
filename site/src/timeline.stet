// Draws a project's window on an axis, over a thin line for the dates that were announced.
import locale
import time { Date }
import ../../share/timing { Expected, Forecast, is_out_of_date }
import ../../src/book { Summary }
import ./axis { Axis }

// The chart on a project's own screen.
pub view WindowChart(project: Summary, today: Date) {
  live months = axis.covering(today, dates_in(project))

  <div class="chart">
    <Months months={@months}/>
    <WindowBar project={project} months={@months} today={today}/>
    <Legend forecasts={[project.forecast]}/>
  </div>
}

fn dates_in(project: Summary) -> List<Date> {
  var dates: List<Date> = [project.forecast.opens.day, project.forecast.closes.day]
  if project.schedule.funding.announced is some(day) { dates.push(day) }
  if project.schedule.layout.announced is some(day) { dates.push(day) }
  dates
}

pub view Months(months: Axis) {
  <div class="months" aria-hidden="true">
    for i, tick in months.ticks() key i {
      <span style.left="{months.percent(tick)}%">
        {locale.date(tick, :short_month)}
        if i == 0 or months.ticks()[i - 1].year != tick.year { " ’{(tick.year % 100).zero_pad(2)}" }
      </span>
    }
  </div>
}

pub view WindowBar(project: Summary, months: Axis, today: Date) {
  live opens = project.forecast.opens
  live closes = project.forecast.closes
  live needs_date = is_out_of_date(@opens, @closes)
  live layout = if @needs_date { "needs a new date" } else { dated(@closes) }
  live label = "Funding {dated(@opens)}, layout {@layout}"

  <div
    class="track stage-{project.forecast.stage.name}"
    role="img"
    aria-label={@label}
    data-tip={@label}
  >
    for i, tick in months.ticks() key i {
      <i class="tick" style.left="{months.percent(tick)}%"></i>
    }
    if project.schedule.funding.announced is some(from)
        and project.schedule.layout.announced is some(to) {
      <Stretch class="announced" months={months} from={from} to={to}/>
    }
    if @needs_date {
      <FundingOnly opens={@opens} months={months}/>
    } else {
      <BetweenMilestones opens={@opens} closes={@closes} months={months}/>
    }
    <i class="today" style.left="{months.percent(today).round_to(1)}%"></i>
  </div>
}

// The stretch from the earlier milestone to the later, with a wall at each end that's an actual
// date on the axis. It's only a window if the funding comes first.
view BetweenMilestones(opens: Expected, closes: Expected, months: Axis) {
  <Stretch
    class={if opens.day <= closes.day { "expected" } else { "no-window" }}
    class.marks-funding={opens.is_actual and months.has(opens.day)}
    class.marks-layout={closes.is_actual and months.has(closes.day)}
    months={months}
    from={min(opens.day, closes.day)}
    to={max(opens.day, closes.day)}
  />
}

// A window with no known end is just a diamond at its funding, whether or not that has come.
view FundingOnly(opens: Expected, months: Axis) {
  <i
    class="funding-only"
    class.for-certain={opens.is_actual}
    class.off-axis={not months.has(opens.day)}
    style.left="{months.percent(opens.day).round_to(1)}%"
  ></i>
}

view Stretch(months: Axis, from: Date, to: Date, ...i) {
  <i
    style.left="{months.percent(from).round_to(1)}%"
    style.right="{(100.0 - months.percent(to)).round_to(1)}%"
    ...
  ></i>
}

fn dated(expected: Expected) -> Text {
  "{if expected.is_actual { "on" } else { "around" }} {locale.date(expected.day)}"
}

pub view Legend(forecasts: [Forecast]) {
  <p class="legend" aria-hidden="true">
    <span><i class="expected"></i>"Likely window"</span>
    <span><i class="actual"></i>"Actual date"</span>
    if forecasts.any(it => is_out_of_date(it.opens, it.closes)) {
      <span><i class="funding-only"></i>"Funding only"</span>
    }
    <span><i class="announced"></i>"As announced"</span>
    <span><i class="today"></i>"Today"</span>
  </p>
}
