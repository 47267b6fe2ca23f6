// Where a lead sees the whole team, and gives each rep a daily limit.
import avatar { Avatar }
import editing { Draft }
import ../../src/patterns
import ../../src/team { Overview, Teammate }
import ./form_dialog { FormDialog }
import ./layout { Field, SaveOrCancel, Shell }
import ./rep_table { RepTable }

view TeamScreen(edit pattern: Text = "") at "/team" in Shell {
  live team = await Server.team.overview(@pattern)
  live choices = await Server.patterns.list()

  <title>"Team"</title>
  <header>
    <hgroup>
      <h1>"Team"</h1>
      <p>"A daily limit counts every step, whether it's a first touch or a follow-up."</p>
    </hgroup>
    <a class="button" href="/people">"Invitations and roles"</a>
  </header>
  if @choices.size > 1 {
    <label class="row">
      "Show the room for starts on"
      <select value={@team.pattern_id} on.change={@pattern = value}>
        for listed in @choices { <option value={listed.id}>{listed.pattern.name}</option> }
      </select>
    </label>
  }
  <Roster team={@team}/>
}

pub view Roster(team: Overview) {
  live everyone = team.reps.map(rep => rep.person) + team.without_limit
  var editing_id: Text? = none

  <div class="card"><RepTable reps={team.reps} on.edit={@editing_id = value}/></div>
  if not team.without_limit.is_empty() {
    <WithoutLimit people={team.without_limit} on.edit={@editing_id = value}/>
  }
  if @everyone.first_where(person => person.id == @editing_id) is some(chosen) {
    <LimitDialog person={chosen} on.close={@editing_id = none}/>
  }
}

view WithoutLimit(people: List<Teammate>, on.edit: Text) {
  <div class="card stack">
    <hgroup>
      <h2>"Without a limit"</h2>
      <p>"A rep sees nothing of the team until they have one, so check the address first."</p>
    </hgroup>
    <ul class="list">
      for person in people {
        <li>
          <Avatar name={person.name}/>
          <div>{person.name} <small>{person.email}</small></div>
          <button aria-label="Give {person.name} a limit" on.click={on.edit(person.id)}>
            "Give a limit"
          </button>
        </li>
      }
    </ul>
  </div>
}

view LimitDialog(person: Teammate, on.close) {
  var draft = Draft.of(person.limit)

  <FormDialog form_id="limit" aria-label="Set a limit" on.close={on.close()}>
    <form
      id="limit"
      edits={edit @draft}
      key={person.id}
      on.submit={
        await Server.team.set_limit(person.id, form)
        on.close()
      }
    >
      <h2>"{person.name}'s daily limit"</h2>
      <Field label="Steps a day" type="number" value={edit @draft} autofocus/>
      <p class="muted">
        "Steps that are already planned stay where they are. Enter 0 to pause new starts, or leave it blank to take them off the team."
      </p>
      <SaveOrCancel label="Save limit" on.cancel={on.close()}/>
    </form>
  </FormDialog>
}
