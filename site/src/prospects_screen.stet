// All of a rep's prospects, to search, filter and sort.
import icons { Icon }
import extra/data_table { DataTable, FilterOption, Query }
import ../../share/dates
import ../../share/status { Status }
import ../../src/listing { ProspectRow }
import ./layout { Shell }
import ./paste_dialog { PasteDialog }
import ./prospect_forms { NewProspectDialog }
import ./step_parts { OutcomeBadge }

// A lead names a `rep` to see theirs.
view ProspectsScreen(
  rep: Text? = none,
  edit search: Text = "",
  edit filter: Text = "",
  edit sort: Text = "",
  edit page: Int = 1,
  edit page_size: Int = 25,
) at "/prospects" in Shell {
  live query = Query {
    search: @search,
    filter: @filter,
    sort: @sort,
    page: @page,
    page_size: @page_size,
  }

  live found = await Server.listing.page(rep, Query {
    search: @search,
    filter: @filter,
    sort: @sort,
    page: @page,
    page_size: @page_size,
  })

  live rep_name = await Server.listing.rep_name(rep)
  live table = data_table.table(
    @found.rows,
    row => row.id,
    columns(),
    @query,
    default_sort: "status",
    server_total: @found.total,
    is_loading: @found.query != @query,
    on.query: (@search, @filter, @sort, @page, @page_size) = value.parts(),
  )

  <title>"Prospects"</title>
  <header>
    if rep is none {
      <h1>"Prospects"</h1>
      <AddButtons/>
    } else {
      <h1>"{@rep_name}'s prospects"</h1>
    }
  </header>
  <DataTable table={@table} label="Prospects" empty="There are no prospects yet.">
    view cell(row, field) {
      match field {
        "name" => <a class="row-link name" href="/prospects/{row.id}">{row.name}</a>
        "status" => <StatusBadge row={row}/>
        "steps_done" => if row.step_count > 0 { "{row.steps_done} of {row.step_count}" }
        "next_step" => if row.next_step is some(date) {
          if row.is_another_year { {dates.with_year(date)} } else { {dates.short(date)} }
        }
        else => "{@table.cell_text(row, field)}"
      }
    }
  </DataTable>
}

fn columns() -> List<data_table.Column> {
  statuses = Status.all.map(status => FilterOption { value: status.name, label: status.label })
  [
    data_table.column("name", "Name"),
    data_table.column("company", "Company"),
    data_table.column("phone", "Phone", sortable: false, hidden: true),
    data_table.column("email", "Email", sortable: false, hidden: true),
    data_table.column("status", "Status", filter: true, options: statuses),
    data_table.column("pattern", "Pattern"),
    data_table.column("steps_done", "Steps done"),
    data_table.column("next_step", "Next step"),
  ]
}

view StatusBadge(row: ProspectRow) {
  if row.status is :replied and row.outcome is some(outcome) {
    <OutcomeBadge outcome={outcome}/>
  } else {
    <span class="badge" class.primary={row.status is :callback | :active}>{row.status.label}</span>
  }
}

view AddButtons() {
  var is_adding = false
  var is_pasting = false

  <div class="row">
    <button on.click={@is_pasting = true}>
      <Icon name={icons.clipboard_paste}/>"Paste a list"
    </button>
    <button class="primary" on.click={@is_adding = true}>
      <Icon name={icons.plus}/>"Add a prospect"
    </button>
  </div>
  if @is_pasting { <PasteDialog on.close={@is_pasting = false}/> }
  if @is_adding { <NewProspectDialog on.close={@is_adding = false}/> }
}
