// What decides which days are working days.
import time { Date }
import ../../share/dates
import ../../src/account
import ../../src/days_off { ListedBreak, NewBreak }
import ../../src/time_zone
import ./layout { Field, Shell }
import ./time_zone_card { TimeZoneCard }

view CalendarScreen() at "/calendar" in Shell {
  live me = await Server.account.me()
  live upcoming = await Server.days_off.upcoming()
  live zone = await Server.time_zone.current()

  <title>"Days off"</title>
  <header>
    <hgroup>
      <h1>"Days off"</h1>
      <p>
        "Steps fall on Monday to Friday. Each day off makes the steps from then on a working day later, so nothing piles up while you're away. A callback keeps its date, or falls on the next working day if that's a day off."
      </p>
    </hgroup>
  </header>
  <div class="halves">
    <div class="card stack" id="time-off">
      <h2>"Your time off"</h2>
      <BreakList
        breaks={@upcoming.time_off}
        today={@upcoming.today}
        may_cancel={true}
        on.cancel={await Server.days_off.cancel_time_off(value)}
      />
      <BreakForm label="Add time off" on.add={await Server.days_off.add_time_off(value)}/>
    </div>
    <div class="card stack" id="holidays">
      <h2>"The team's holidays"</h2>
      <BreakList
        breaks={@upcoming.holidays}
        today={@upcoming.today}
        may_cancel={@me.is_lead}
        on.cancel={await Server.days_off.cancel_holiday(value)}
      />
      if @me.is_lead {
        <BreakForm label="Add a holiday" on.add={await Server.days_off.add_holiday(value)}/>
      }
    </div>
  </div>
  <TimeZoneCard zone={@zone} may_edit={@me.is_lead}/>
}

view BreakList(breaks: List<ListedBreak>, today: Date, may_cancel: Bool, on.cancel: Text) {
  if breaks.is_empty() {
    <p class="muted">"Nothing is coming up."</p>
  } else {
    <ul class="list">
      for listed in breaks {
        verb = if listed.first > today { "Cancel" } else { "Cut short" }
        <li>
          <div>
            <b>{span(listed)}</b> <small>{listed.reason}</small>
            <small class.warning={listed.callbacks > 0}>
              "{listed.callbacks.with_noun("callback was", "callbacks were")} promised in it."
            </small>
          </div>
          if may_cancel and listed.last > today {
            <button
              class="small ghost"
              aria-label="{verb} {span(listed)}"
              on.click={await on.cancel(listed.id)}
            >
              {verb}
            </button>
          }
        </li>
      }
    </ul>
  }
}

fn span(listed: ListedBreak) -> Text {
  last = dates.with_year(listed.last)
  if listed.first == listed.last { last } else { "{dates.short(listed.first)} to {last}" }
}

view BreakForm(label: Str, on.add: NewBreak) {
  <form
    on.submit={
      await on.add(form)
      form.reset()
    }
  >
    <div class="field-pairs">
      <Field label="First day" name="first" type="date" required/>
      <Field label="Last day, if it's longer" name="last" type="date"/>
    </div>
    <Field label="What it's for (optional)" name="reason" autocomplete="off"/>
    <div><button>{label}</button></div>
  </form>
}
