// The dialogs in which a rep types a prospect's details.
import calls
import editing { Draft }
import widgets/toasts
import ../../share/details { Details, repeat_message }
import ../../src/prospects { Contact }
import ./contact_links { lines_of }
import ./form_dialog { FormDialog }
import ./layout { Field, SaveOrCancel }
import ./pasted_list { PastedList }

pub view NewProspectDialog(on.close) {
  var draft = Draft<Details>.blank()

  <FormDialog
    form_id="new-prospect"
    aria-label="New prospect"
    class="wide-dialog"
    on.close={on.close()}
  >
    <form
      id="new-prospect"
      edits={edit @draft}
      key={1}
      on.submit={
        await add_one(form)
        form.reset()
        on.close()
      }
    >
      <h2>"New prospect"</h2>
      <DetailsFields draft={edit @draft}/>
      <SaveOrCancel label="Add to the queue" on.cancel={on.close()}/>
    </form>
  </FormDialog>
}

fn add_one(details: Details) {
  added = await Server.prospects.add([details])
  if added.ids.is_empty() { fail calls.invalid(repeat_message(details)) }

  toasts.show("{details.name} is in the queue.", kind: :success)
}

// This is a separate download, since finding repeats takes Unicode's tables of cases.
pub lazy view PasteDialog(on.close) {
  <FormDialog
    form_id="pasted-list"
    aria-label="Add a list"
    class="wide-dialog"
    on.close={on.close()}
  >
    <form
      id="pasted-list"
      on.submit={
        await add_list(form)
        form.reset()
        on.close()
      }
    >
      <hgroup>
        <h2>"Add a list"</h2>
        <p>
          "Copy rows from a spreadsheet, or type them with commas: name, company, phone, email and notes. Only the name is needed."
        </p>
        <p>
          "If the first row is a heading, such as “First name, Last name, Email”, it's followed, and the columns can be in any order. Extra columns go into the notes."
        </p>
      </hgroup>
      <div>
        <label>
          "One prospect on each line"
          <textarea
            name="list"
            class="tall"
            placeholder="Ida Lee, Acme, 555 0100, ida@example.com"
            required
            autofocus
          ></textarea>
        </label>
      </div>
      <SaveOrCancel label="Add to the queue" on.cancel={on.close()}/>
    </form>
  </FormDialog>
}

fn add_list(list: Text) {
  PastedList { batch, lines } = pasted_list.read(list)
  added = await Server.prospects.add(batch)
  message = "Added {added.ids.size.with_noun("prospect", "prospects")} to the queue."
  if added.skipped.is_empty() {
    toasts.show(message, kind: :success)
  } else {
    // This stays longer, so that the lines can be looked up.
    skipped = skipped_message(added.skipped.map(position => lines[position]))
    toasts.show("{message} {skipped}", kind: :success, duration: 20s)
  }
}

fn skipped_message(lines: [Int]) -> Text {
  skipped = "Skipped {lines.size} that you already have"
  if lines is [only] { return "{skipped}, on line {only}." }

  named = lines[..min(lines.size, 10)].map(line => "{line}")
  listed = "lines {named[..named.size - 1].join(", ")} and {named[named.size - 1]}"
  if named.size < lines.size {
    "{skipped}. The first ten are on {listed}."
  } else {
    "{skipped}, on {listed}."
  }
}

pub view EditProspectDialog(contact: Contact, on.close) {
  var draft = Draft.of(contact.details)

  <FormDialog
    form_id="edit-prospect"
    aria-label="Edit a prospect"
    class="wide-dialog"
    on.close={on.close()}
  >
    <form
      id="edit-prospect"
      edits={edit @draft}
      key={contact.id}
      on.submit={
        await Server.prospects.update(contact.id, form)
        on.close()
      }
    >
      <h2>"Edit a prospect"</h2>
      <DetailsFields draft={edit @draft} saved={contact.details}/>
      <SaveOrCancel label="Save" on.cancel={on.close()}/>
    </form>
  </FormDialog>
}

view DetailsFields(edit draft: Draft<Details>, saved: Details? = none) {
  <div class="field-pairs">
    if is_tall(saved?.name, @draft.name.text()) {
      <TallField label="Name" value={edit @draft.name} required autofocus/>
    } else {
      <Field label="Name" value={edit @draft.name} required autofocus autocomplete="off"/>
    }
    if is_tall(saved?.company, @draft.company.text()) {
      <TallField label="Company" value={edit @draft.company}/>
    } else {
      <Field label="Company" value={edit @draft.company} autocomplete="off"/>
    }
    if is_tall(saved?.phone, @draft.phone.text()) {
      <TallField label="Phone" value={edit @draft.phone}/>
    } else {
      <Field label="Phone" type="tel" value={edit @draft.phone} autocomplete="off"/>
    }
    if is_tall(saved?.email, @draft.email.text()) {
      <TallField label="Email" value={edit @draft.email}/>
    } else {
      <Field label="Email" inputmode="email" value={edit @draft.email} autocomplete="off"/>
    }
  </div>
  <TallField label="Notes" value={edit @draft.notes}/>
}

// A pasted cell may have several lines, which an input would run together. The saved text counts
// too, so that joining its lines doesn't take the field from under the cursor.
fn is_tall(saved: Str?, typed: Str) -> Bool { lines_of((saved else "") + typed).size > 1 }

view TallField(label: Str, ...textarea) {
  <div><label>{label} <textarea ...></textarea></label></div>
}
