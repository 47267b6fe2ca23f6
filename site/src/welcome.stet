// The first screen for someone who has no daily limit, and so no plan.
import icons { Icon }
import ../../src/account { Me }

pub view Welcome(me: Me) {
  <h1>"Welcome, {me.name}"</h1>
  if me.is_lead {
    <div class="columns">
      <a class="card stack" href="/calendar">
        <Icon name={icons.globe}/>
        <h2>"Set the calendar"</h2>
        <p class="muted">
          "Choose the team's time zone, and add its holidays so that no step lands on one."
        </p>
      </a>
      <a class="card stack" href="/patterns">
        <Icon name={icons.route}/>
        <h2>"Define a pattern"</h2>
        <p class="muted">
          "Say when reps get in touch, such as on the first, third and tenth working days."
        </p>
      </a>
      <a class="card stack" href="/team">
        <Icon name={icons.users}/>
        <h2>"Give out daily limits"</h2>
        <p class="muted">
          "Then see how full everyone's days are. With a limit of your own, your plan is on this screen."
        </p>
      </a>
    </div>
  } else {
    <div class="empty">
      <Icon name={icons.hourglass}/>
      <p>"Your plan will appear here once your team lead has given you a daily limit."</p>
    </div>
  }
}
