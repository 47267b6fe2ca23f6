// The team's follow-up patterns.
import calls
import icons { Icon }
import widgets/dialog
import ../../src/patterns { ListedPattern }
import ./layout { Shell }
import ./pattern_editor { EditPatternDialog, NewPatternDialog }
import ./step_parts { ChannelIcon }
import ../../src/account

view PatternsScreen() at "/patterns" in Shell {
  live listed = await Server.patterns.list()
  live me = await Server.account.me()
  var is_adding = false

  <title>"Patterns"</title>
  <header>
    <hgroup>
      <h1>"Patterns"</h1>
      <p>"When to get in touch, in working days. The day that you start someone is day 1."</p>
    </hgroup>
    if @me.is_lead {
      <button class="primary" on.click={@is_adding = true}>
        <Icon name={icons.plus}/>"New pattern"
      </button>
    }
  </header>
  if @is_adding { <NewPatternDialog on.close={@is_adding = false}/> }
  if @listed.is_empty() { <p class="empty">"There are no patterns yet."</p> }
  <div class="patterns">
    for entry in @listed { <PatternCard listed={entry} may_edit={@me.is_lead}/> }
  </div>
}

view PatternCard(listed: ListedPattern, may_edit: Bool) {
  live steps = listed.pattern.steps

  <article class="card stack">
    <hgroup>
      <h2>{listed.pattern.name}</h2>
      <p>
        "{@steps.size.with_noun("step", "steps")} over "
        {listed.pattern.last_day().with_noun("working day", "working days")}
      </p>
    </hgroup>
    <ol class="list">
      for i, step in @steps key i {
        <li>
          <ChannelIcon channel={step.channel}/>
          <div>"Day {step.day}: {step.channel.label}" <small>{step.hint}</small></div>
        </li>
      }
    </ol>
    if may_edit { <PatternButtons listed={listed}/> }
  </article>
}

view PatternButtons(listed: ListedPattern) {
  live name = listed.pattern.name
  live decision = calls.deciding_on(listed)
  var is_editing = false

  <div class="row">
    <button class="small" aria-label="Edit {@name}" on.click={@is_editing = true}>"Edit"</button>
    <button
      class="small ghost"
      aria-label="Delete {@name}"
      on.click={
        detail = "Prospects who have been started on it keep their steps."
        if await dialog.confirm(
          "Delete “{@name}”?",
          detail,
          accept: "Delete",
          is_destructive: true,
        ) {
          await Server.patterns.delete(@decision.seen)
        }
      }
    >
      "Delete"
    </button>
  </div>
  if @is_editing {
    <EditPatternDialog listed={listed} on.close={@is_editing = false}/>
  }
}
