// The first screen for someone who has no daily limit, and so no plan.
import icons { Icon }
import ../../src/account { Me }
import ../../src/team
import ./team_screen { Roster }

pub view Welcome(me: Me) {
  <h1>"Welcome, {me.name}"</h1>
  if me.is_lead {
    <LeadsWelcome/>
  } else {
    <div class="empty">
      <Icon name={icons.hourglass}/>
      <p>"Your plan will appear here once your team lead has given you a daily limit."</p>
    </div>
  }
}

// A lead is shown how to set up the team, and after that, how it's doing.
view LeadsWelcome() {
  live found = Server.team.overview("")

  overview = @found else return

  if overview.reps.is_empty() or overview.pattern_id.is_empty() {
    <SetUpSteps/>
  } else {
    <Roster team={overview}/>
  }
}

view SetUpSteps() {
  <div class="columns">
    <a class="card stack" href="/calendar">
      <Icon name={icons.globe}/>
      <h2>"1. Set the calendar"</h2>
      <p class="muted">"Choose the team's time zone, and add its holidays."</p>
    </a>
    <a class="card stack" href="/patterns">
      <Icon name={icons.route}/>
      <h2>"2. Define a pattern"</h2>
      <p class="muted">"For example, call on the first, third and tenth working days."</p>
    </a>
    <a class="card stack" href="/team">
      <Icon name={icons.users}/>
      <h2>"3. Give out daily limits"</h2>
      <p class="muted">"Each rep needs one. If you do outreach too, give yourself one."</p>
    </a>
  </div>
}
