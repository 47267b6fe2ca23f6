// A row for each rep, with a strip that shows how full their coming days are.
import avatar { Avatar }
import extra/data_table
import widgets/tooltips
import ../../share/dates
import ../../src/team { RepRow, TeamDay }

pub view RepTable(reps: List<RepRow>, on.edit: Text) {
  live table =
    data_table.table(reps, rep => rep.person.id, columns(reps), default_sort: "person.name")

  <data_table.Table table={@table} label="Reps" empty="Nobody has a daily limit yet.">
    view cell(rep, field) {
      <Cell rep={rep} field={field} on.edit={on.edit(rep.person.id)}/>
    }
  </data_table.Table>
  if @table.page_count > 1 { <data_table.Footer table={@table}/> }
  <tooltips.Tooltips/>
}

fn columns(reps: [RepRow]) -> List<data_table.Column> {
  [
    data_table.column("person.name", "Rep"),
    data_table.column("person.limit", "Limit"),
    data_table.column("days", days_heading(reps) else "Coming days", sortable: false),
    data_table.column("in_progress", "In progress", numeric: true),
    data_table.column("overdue", "Overdue", numeric: true),
    data_table.column("room", "Can start", numeric: true),
  ]
}

fn days_heading(reps: [RepRow]) -> Text? {
  days = (try reps.first()).days
  "Steps from {dates.short((try days.first()).date)} to {dates.short((try days.last()).date)}"
}

view Cell(rep: RepRow, field: Str, on.edit) {
  live person = rep.person
  live limit = @person.limit else 0

  match field {
    "person.name" => {
      <span class="who">
        <Avatar name={@person.name}/>
        <a class="name" href="/team/{@person.id}">{@person.name}</a>
      </span>
    }
    "person.limit" => {
      <button class="small" aria-label="Change {@person.name}'s limit" on.click={on.edit()}>
        "{@limit} a day"
      </button>
    }
    "days" => {
      <span class="strip">
        for day in rep.days { <HeatCell day={day} limit={@limit}/> }
      </span>
    }
    "in_progress" => <span class="in-progress">"{rep.in_progress}"</span>
    "overdue" => <span class="overdue" class.warning={rep.overdue > 0}>"{rep.overdue}"</span>
    else => if rep.room is some(room) { <b class="can-start">"{room}"</b> }
  }
}

view HeatCell(day: TeamDay, limit: Int) {
  <span
    class="heat {fullness(day.steps, limit)}"
    data-weekday={dates.weekday(day.date).first_bytes(2)}
    data-tip={dates.long(day.date)}
  >
    if day.steps is some(steps) { "{steps}" } else { "off" }
  </span>
}

fn fullness(planned: Int?, limit: Int) -> Literal {
  match planned {
    none => "off"
    some(0) => "free"
    some(steps) if steps > limit => "over"
    some(steps) if steps == limit => "full"
    some(steps) if steps * 2 > limit => "busy"
    else => "quiet"
  }
}
