// The coming working days as stacked bars, under a line for the daily limit.
import time { Date }
import widgets/tooltips
import ../../share/dates
import ../../src/forecast { DayLoad, Offer }
import ../../src/today { Today }

pub view WorkloadChart(today: Today, offer: Offer?, on.open: Date) {
  // The number of steps that fills the chart's height.
  live scale = max(max(1, today.limit), today.days.map(day => day.total).max() else 0)

  <figure>
    <figcaption>
      <h2>"The next {today.days.size} working days"</h2>
      <Legend limit={today.limit}/>
    </figcaption>
    <div class="days">
      for i, day in today.days {
        <DayColumn
          day={day}
          limit={today.limit}
          scale={@scale}
          added={added_by(offer, i + 1)}
          is_limiting={offer?.limiting_day == day.date}
          is_today={day.date == today.date}
          class.new-week={i > 0 and day.date.monday() != today.days[i - 1].date.monday()}
          on.click={on.open(day.date)}
        />
      }
    </div>
  </figure>
  <tooltips.Tooltips/>
}

// How many steps a day would gain if everyone who fits were started. Today is day 1.
fn added_by(offer: Offer?, day: Int) -> Int {
  if offer is some(chosen) { chosen.count * chosen.listed.pattern.steps_on(day) } else { 0 }
}

view DayColumn(
  day: DayLoad,
  limit: Int,
  scale: Int,
  added: Int,
  is_limiting: Bool,
  is_today: Bool,
  ...button,
) {
  live summary = "{dates.long(day.date)}: {day.total} of {limit} steps"

  <button
    class="plain day"
    aria-label={@summary}
    data-tip={@summary}
    class.limiting={is_limiting}
    class.over={day.total > limit}
    ...
  >
    <span class="bar">
      <span class="limit-line" style.bottom="{percent(limit, scale)}%"></span>
      <Segment kind="done" steps={day.done} scale={scale}/>
      <Segment kind="planned" steps={day.total - day.done - day.late} scale={scale}/>
      <Segment kind="late" steps={day.late} scale={scale}/>
      <Segment kind="added" steps={added} scale={scale}/>
      if is_limiting { <span class="flag">"Tightest"</span> }
    </span>
    <b class="total">"{day.total}"</b>
    <span class="date">
      <span>
        if is_today { "Today" } else { {dates.weekday(day.date)} }
      </span>
      " {day.date.day}"
    </span>
  </button>
}

view Segment(kind: Literal, steps: Int, scale: Int) {
  if steps > 0 {
    <span class="segment {kind}" style.height="{percent(steps, scale)}%"></span>
  }
}

fn percent(steps: Int, scale: Int) -> F64 { F64(steps) * 100.0 / F64(scale) }

view Legend(limit: Int) {
  <ul class="legend">
    <li><i class="done"></i>"Done"</li>
    <li><i class="planned"></i>"Planned"</li>
    <li><i class="late"></i>"Running late"</li>
    <li><i class="added"></i>"Starts that fit"</li>
    <li><i class="dashes"></i>"Limit of {limit}"</li>
  </ul>
}
