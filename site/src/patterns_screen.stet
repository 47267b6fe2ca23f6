// The team's follow-up patterns.
import icons { Icon }
import ../../share/pattern { Channel }
import ../../src/patterns { ListedPattern }
import ./layout { Shell }

view PatternsScreen() at "/" in Shell {
  live listed = await Server.patterns.list()

  <title>"Patterns"</title>
  <header>
    <hgroup>
      <h1>"Patterns"</h1>
      <p>"When to get in touch, in working days. The day that you start someone is day 1."</p>
    </hgroup>
  </header>
  if @listed.is_empty() { <p class="empty">"There are no patterns yet."</p> }
  <div class="patterns">
    for entry in @listed { <PatternCard listed={entry}/> }
  </div>
}

view PatternCard(listed: ListedPattern) {
  live steps = listed.pattern.steps

  <article class="card stack">
    <hgroup>
      <h2>{listed.pattern.name}</h2>
      <p>
        "{@steps.size.with_noun("step", "steps")} over "
        {listed.pattern.last_day().with_noun("working day", "working days")}
      </p>
    </hgroup>
    <ol class="list">
      for i, step in @steps key i {
        <li>
          <ChannelIcon channel={step.channel}/>
          <div>"Day {step.day}: {step.channel.label}" <small>{step.hint}</small></div>
        </li>
      }
    </ol>
  </article>
}

view ChannelIcon(channel: Channel) {
  <span class="channel channel-{channel.name}">
    match channel {
      :call => <Icon name={icons.phone}/>
      :email => <Icon name={icons.mail}/>
      :message => <Icon name={icons.message_square}/>
      :visit => <Icon name={icons.map_pin}/>
    }
  </span>
}
