// The app's main answer: how many more prospects fit today, and which day says so.
import time { Date }
import ../../share/dates
import ../../src/forecast { Offer }
import ../../src/today { Today }

pub view RoomSummary(today: Today, offer: Offer?, on.choose: Text) {
  <div class="room" class.no-room={offer?.count == 0}>
    if offer is some(chosen) {
      noun = if chosen.count == 1 { "prospect" } else { "prospects" }
      <h2 aria-live="polite">
        <strong>"{chosen.count}"</strong> " more {noun} can be started today"
      </h2>
      <Reason today={today} offer={chosen}/>
      <label>
        "On the pattern"
        <select value={chosen.listed.id} on.change={on.choose(value)}>
          for other in today.offers key other.listed.id {
            <option value={other.listed.id}>{other.listed.pattern.name}</option>
          }
        </select>
      </label>
    } else {
      <h2>"Nobody can be started yet"</h2>
      <p>"A team lead has to " <a href="/patterns">"add a pattern"</a> " first."</p>
    }
  </div>
}

view Reason(today: Today, offer: Offer) {
  position = today.days.find_where(day => day.date == offer.limiting_day) else return
  added = offer.listed.pattern.steps_on(position + 1)

  <p class="reason">
    <b>
      if offer.limiting_day == today.date { "Today" } else { {dates.long(offer.limiting_day)} }
    </b>
    " sets the limit. It has {today.days[position].total} of {today.limit} steps planned, and each start adds {added}."
  </p>
  <p class="muted">
    if not offer.as_tight.is_empty() { <span>{ties(offer.as_tight, today.date)}</span> " " }
    if offer.next_opening is some(date) {
      <span>"If nothing slips, there's room again on {dates.long(date)}."</span>
    } else if offer.count == 0 {
      <span>"The daily limit is too low for this pattern."</span>
    }
  </p>
}

fn ties(days: [Date], today: Date) -> Text {
  match days {
    [day] if day == today => "Today is just as tight."
    [day] => "{dates.long(day)} is just as tight."
    else => "{days.size} other days are just as tight."
  }
}
