// The team's time zone, which a lead can change.
import calls
import text_search
import widgets/combobox { Option, SearchableSelect }
import ../../src/time_zone

pub view TimeZoneCard(zone: Text, may_edit: Bool) {
  <div class="card stack">
    <hgroup>
      <h2>"The team's time zone"</h2>
      <p>
        "A day ends at midnight in {label_of(zone)}. Any step that's still due is late from then on."
      </p>
    </hgroup>
    if may_edit { <ZoneForm zone={zone}/> }
  </div>
}

view ZoneForm(zone: Text) {
  var search = ""
  live names = Server.time_zone.choices()
  live decision = calls.deciding_on(zone)

  <form class="row" on.submit={await Server.time_zone.set(@decision.seen, form)}>
    <div>
      <SearchableSelect
        name="zone"
        aria-label="Time zone"
        placeholder="Type a large city"
        options={@names.map(all => matching(all, @search))}
        on.search={@search = value}
        required
      />
    </div>
    <button>"Change time zone"</button>
  </form>
}

fn matching(names: [Text], search: Str) -> List<Option> {
  var options = names.map(name => Option { value: name, label: label_of(name) })
  options.retain(option => text_search.contains(option.label, search))
  options.truncate(20)
  options
}

fn label_of(zone: Str) -> Text { zone.replace("_", " ") }
