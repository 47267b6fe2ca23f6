// The dialog in which a rep pastes a list of prospects.
import widgets/toasts
import ../../src/prospects
import ./form_dialog { FormDialog }
import ./layout { SaveOrCancel }
import ./pasted_list { PastedList }

// This is a separate download, since finding repeats takes Unicode's tables of cases.
pub lazy view PasteDialog(on.close) {
  <FormDialog
    form_id="pasted-list"
    aria-label="Add a list"
    class="wide-dialog"
    on.close={on.close()}
  >
    <form
      id="pasted-list"
      on.submit={
        await add_list(form)
        form.reset()
        on.close()
      }
    >
      <hgroup>
        <h2>"Add a list"</h2>
        <p>
          "Copy rows from a spreadsheet, or type them with commas: name, company, phone, email and notes. Only the name is needed."
        </p>
        <p>
          "If the first row is a heading, such as “First name, Last name, Email”, it's followed, and the columns can be in any order. Extra columns go into the notes."
        </p>
      </hgroup>
      <div>
        <label>
          "One prospect on each line"
          <textarea
            name="list"
            class="tall"
            placeholder="Ida Lee, Acme, 555 0100, ida@example.com"
            required
            autofocus
          ></textarea>
        </label>
      </div>
      <SaveOrCancel label="Add to the queue" on.cancel={on.close()}/>
    </form>
  </FormDialog>
}

fn add_list(list: Text) {
  PastedList { batch, lines } = pasted_list.read(list)
  added = await Server.prospects.add(batch)
  message = "Added {added.ids.size.with_noun("prospect", "prospects")} to the queue."
  if added.skipped.is_empty() {
    toasts.show(message, kind: :success)
  } else {
    // This stays longer, so that the lines can be looked up.
    skipped = skipped_message(added.skipped.map(position => lines[position]))
    toasts.show("{message} {skipped}", kind: :success, duration: 20s)
  }
}

fn skipped_message(lines: [Int]) -> Text {
  skipped = "Skipped {lines.size} that you already have"
  if lines is [only] { return "{skipped}, on line {only}." }

  named = lines[..min(lines.size, 10)].map(line => "{line}")
  listed = "lines {named[..named.size - 1].join(", ")} and {named[named.size - 1]}"
  if named.size < lines.size {
    "{skipped}. The first ten are on {listed}."
  } else {
    "{skipped}, on {listed}."
  }
}
