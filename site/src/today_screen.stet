// A rep's main screen. A lead can look at anyone's.
import time { Date }
import ../../share/dates
import ../../src/account
import ../../src/today { Today }
import ./layout { Shell }
import ./queue_panel { QueuePanel }
import ./room_summary { RoomSummary }
import ./task_list { DayDialog, TodaysTasks }
import ./welcome { Welcome }
import ./workload_chart { WorkloadChart }

view TodayScreen() at "/" in Shell {
  live me = await Server.account.me()
  live found = await Server.today.of(none)

  <title>"Today"</title>
  if @found is some(today) { <PlanView today={today}/> } else { <Welcome me={@me}/> }
}

view RepScreen(rep_id: Text) at "/team/{rep_id}" in Shell {
  live found = await Server.today.of(rep_id)

  if @found is some(today) {
    <title>"{today.rep_name}'s plan"</title>
    <PlanView today={today}/>
  } else {
    <p class="empty">"They have no daily limit, and so no plan."</p>
  }
}

// This is outside the view so that it lasts while the rep visits other screens.
var chosen_pattern_id = ""

view PlanView(today: Today) {
  live offer =
    today.offers.first_where(it => it.listed.id == @chosen_pattern_id) else today.offers.first()
  var open_day: Date? = none

  <header>
    <hgroup>
      <h1>
        if today.is_own { "Today" } else { "{today.rep_name}'s plan" }
      </h1>
      <p>"{dates.long(today.date)} · up to {today.limit.with_noun("step", "steps")} a day"</p>
    </hgroup>
    if not today.is_own {
      <a class="button" href="/prospects?rep={today.rep_id}">"All their prospects"</a>
    }
  </header>
  <Warnings today={today}/>
  <div class="card outlook">
    <RoomSummary today={today} offer={@offer} on.choose={@chosen_pattern_id = value}/>
    <WorkloadChart today={today} offer={@offer} on.open={@open_day = value}/>
  </div>
  <div class="with-aside">
    <TodaysTasks today={today}/>
    <QueuePanel today={today} offer={@offer}/>
  </div>
  if @open_day is some(date) {
    <DayDialog rep_id={today.rep_id} date={date} on.close={@open_day = none}/>
  }
}

view Warnings(today: Today) {
  live overfull = today.days.filter(day => day.total > today.limit)

  if today.days[0].date != today.date {
    <p class="alert">
      "Today is a day off. Whatever is started or ticked now counts toward {dates.long(today.days[0].date)}."
    </p>
  }
  if @overfull.first() is some(day) {
    <p class="alert danger">
      <span>
        "{dates.long(day.date)} is {(day.total - today.limit).with_noun("step", "steps")} over the limit"
        if @overfull.size > 1 {
          ", and {(@overfull.size - 1).with_noun("later day is", "later days are")} over too"
        }
        ". That happens when late work piles up, days off bring a callback and other work together, or the limit is lowered."
      </span>
    </p>
  }
}
