// Where a lead sees the whole team, and gives each rep a daily limit.
import avatar { Avatar }
import editing { Draft }
import extra/data_table
import widgets/dialog { Dialog }
import ../../src/team { Teammate }
import ./layout { Field, SaveOrCancel, Shell }

view TeamScreen() at "/team" in Shell {
  live everyone = await Server.team.list()
  live reps = @everyone.filter(person => person.limit is not none)
  live others = @everyone.filter(person => person.limit is none)
  var editing_id: Text? = none

  <title>"Team"</title>
  <header>
    <hgroup>
      <h1>"Team"</h1>
      <p>"A daily limit counts every step, whether it's a first touch or a follow-up."</p>
    </hgroup>
    <a class="button" href="/people">"Invitations and roles"</a>
  </header>
  <RepTable reps={@reps} on.edit={@editing_id = value}/>
  if not @others.is_empty() {
    <WithoutLimit people={@others} on.edit={@editing_id = value}/>
  }
  if @everyone.first_where(person => person.id == @editing_id) is some(chosen) {
    <LimitDialog person={chosen} on.close={@editing_id = none}/>
  }
}

view RepTable(reps: List<Teammate>, on.edit: Text) {
  live columns = [
    data_table.column("name", "Rep"),
    data_table.column("limit", "Daily limit", numeric: true),
  ]
  live table = data_table.table(reps, rep => rep.id, @columns, default_sort: "name")

  <data_table.Table table={@table} label="Reps" empty="Nobody has a daily limit yet.">
    view cell(rep, field) {
      match field {
        "name" => <span class="row"><Avatar name={rep.name}/><span>{rep.name}</span></span>
        "limit" => <button
          class="small"
          aria-label="Change {rep.name}'s limit"
          on.click={on.edit(rep.id)}
        >
          "{rep.limit else 0} a day"
        </button>
        else => "{@table.cell_text(rep, field)}"
      }
    }
  </data_table.Table>
  if @table.page_count > 1 { <data_table.Footer table={@table}/> }
}

view WithoutLimit(people: List<Teammate>, on.edit: Text) {
  <section>
    <hgroup>
      <h2>"Without a limit"</h2>
      <p>"A rep sees nothing of the team until they have one, so check the address first."</p>
    </hgroup>
    <ul class="list">
      for person in people {
        <li>
          <Avatar name={person.name}/>
          <div>{person.name} <small>{person.email}</small></div>
          <button aria-label="Give {person.name} a limit" on.click={on.edit(person.id)}>
            "Give a limit"
          </button>
        </li>
      }
    </ul>
  </section>
}

view LimitDialog(person: Teammate, on.close) {
  var draft = Draft.of(person.limit)

  <Dialog aria-label="Set a limit" on.close={on.close()}>
    <form
      edits={edit @draft}
      key={person.id}
      on.submit={
        await Server.team.set_limit(person.id, form)
        on.close()
      }
    >
      <h2>"{person.name}'s daily limit"</h2>
      <Field label="Steps a day" type="number" value={edit @draft} autofocus/>
      <p class="muted">
        "Steps that are already planned stay where they are. Enter 0 to pause new starts, or leave it blank to take them off the team."
      </p>
      <SaveOrCancel label="Save limit" on.cancel={on.close()}/>
    </form>
  </Dialog>
}
