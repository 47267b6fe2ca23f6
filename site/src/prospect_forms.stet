// The dialogs in which a rep types a prospect's details.
import calls
import editing { Draft }
import widgets/dialog { Dialog }
import widgets/toasts
import ../../share/details { Details }
import ../../src/prospects { Contact }
import ./layout { Field, SaveOrCancel }

pub view NewProspectDialog(on.close) {
  var draft = Draft<Details>.blank()

  <Dialog aria-label="New prospect" class="wide-dialog" on.close={on.close()}>
    <form
      edits={edit @draft}
      key={1}
      on.submit={
        await add_one(form)
        form.reset()
        on.close()
      }
    >
      <h2>"New prospect"</h2>
      <DetailsFields draft={edit @draft}/>
      <SaveOrCancel label="Add to the queue" on.cancel={on.close()}/>
    </form>
  </Dialog>
}

fn add_one(details: Details) {
  added = await Server.prospects.add([details])
  if added.is_empty() {
    fail calls.invalid("{details.name} is already one of your prospects.")
  }

  toasts.show("{details.name} is in the queue.", kind: :success)
}

pub view EditProspectDialog(contact: Contact, on.close) {
  var draft = Draft.of(contact.details)

  <Dialog aria-label="Edit a prospect" class="wide-dialog" on.close={on.close()}>
    <form
      edits={edit @draft}
      key={contact.id}
      on.submit={
        await Server.prospects.update(contact.id, form)
        on.close()
      }
    >
      <h2>"Edit a prospect"</h2>
      <DetailsFields draft={edit @draft}/>
      <SaveOrCancel label="Save" on.cancel={on.close()}/>
    </form>
  </Dialog>
}

view DetailsFields(edit draft: Draft<Details>) {
  <div class="field-pairs">
    <Field label="Name" value={edit @draft.name} required autofocus autocomplete="off"/>
    <Field label="Company" value={edit @draft.company} autocomplete="off"/>
    <Field label="Phone" type="tel" value={edit @draft.phone} autocomplete="off"/>
    <Field label="Email" inputmode="email" value={edit @draft.email} autocomplete="off"/>
  </div>
  <div><label>"Notes" <textarea value={edit @draft.notes}></textarea></label></div>
}
