// The dialogs in which a rep adds or edits one prospect.
import calls
import editing { Draft }
import widgets/toasts
import ../../share/details { Details, ProspectName, ShortText, lines_of, repeat_message }
import ../../src/prospects { Contact }
import ./form_dialog { FormDialog }
import ./layout { Field, SaveOrCancel }

pub view NewProspectDialog(on.close) {
  var draft = Draft<Details>.blank()

  <FormDialog
    form_id="new-prospect"
    aria-label="New prospect"
    class="wide-dialog"
    on.close={on.close()}
  >
    <form
      id="new-prospect"
      edits={edit @draft}
      key={1}
      on.submit={
        await add_one(form)
        form.reset()
        on.close()
      }
    >
      <h2>"New prospect"</h2>
      <DetailsFields draft={edit @draft}/>
      <SaveOrCancel label="Add to the queue" on.cancel={on.close()}/>
    </form>
  </FormDialog>
}

fn add_one(details: Details) {
  added = await Server.prospects.add([details])
  if added.ids.is_empty() { fail calls.invalid(repeat_message(details)) }

  toasts.show("{details.name} is in the queue.", kind: :success)
}

pub view EditProspectDialog(contact: Contact, on.close) {
  var draft = Draft.of(contact.details)

  <FormDialog
    form_id="edit-prospect"
    aria-label="Edit a prospect"
    class="wide-dialog"
    on.close={on.close()}
  >
    <form
      id="edit-prospect"
      edits={edit @draft}
      key={contact.id}
      on.submit={
        await Server.prospects.update(contact.id, form)
        on.close()
      }
    >
      <h2>"Edit a prospect"</h2>
      <DetailsFields draft={edit @draft} saved={contact.details}/>
      <SaveOrCancel label="Save" on.cancel={on.close()}/>
    </form>
  </FormDialog>
}

view DetailsFields(edit draft: Draft<Details>, saved: Details? = none) {
  <div class="field-pairs">
    <NameField name={edit @draft.name} saved={saved?.name}/>
    <DetailField label="Company" detail={edit @draft.company} saved={saved?.company}/>
    <DetailField label="Phone" detail={edit @draft.phone} saved={saved?.phone} type="tel"/>
    <DetailField label="Email" detail={edit @draft.email} saved={saved?.email} inputmode="email"/>
  </div>
  <TallField label="Notes" value={edit @draft.notes}/>
}

view DetailField(label: Str, edit detail: Draft<ShortText>, saved: Text?, ...input) {
  if is_tall(saved, @detail.text()) {
    <TallField label={label} value={edit @detail}/>
  } else {
    <Field label={label} value={edit @detail} autocomplete="off" .../>
  }
}

// This can't be a DetailField, since a view edits a draft of just one type.
view NameField(edit name: Draft<ProspectName>, saved: Text?) {
  if is_tall(saved, @name.text()) {
    <TallField label="Name" value={edit @name} required autofocus/>
  } else {
    <Field label="Name" value={edit @name} required autofocus autocomplete="off"/>
  }
}

// A pasted cell may have several lines, which an input would run together. The saved text counts
// too, so that joining its lines doesn't take the field from under the cursor.
fn is_tall(saved: Str?, typed: Str) -> Bool { lines_of((saved else "") + typed).size > 1 }

view TallField(label: Str, ...textarea) {
  <div><label>{label} <textarea ...></textarea></label></div>
}
