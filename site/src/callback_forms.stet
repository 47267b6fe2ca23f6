// Where a rep types a callback's date and note.
import calls { Seen }
import ../../src/agenda { ShownCallback }
import ../../src/callbacks
import ../../src/prospects { Contact }
import ./form_dialog { FormDialog }
import ./layout { Field, SaveOrCancel }

// `changing` is the callback as it was when the dialog opened, or none to book a new one.
pub view BookingDialog(contact: Contact, changing: ShownCallback? = none, on.close) {
  <FormDialog form_id="booking" aria-label="Callback" on.close={on.close()}>
    <form
      id="booking"
      key={contact.id}
      on.submit={
        if changing is some(shown) {
          // allow(unchecked-edit): `shown` doesn't follow refreshes, so any change is refused.
          await Server.callbacks.change(contact.id, Seen.of(shown.revision), form)
        } else {
          // allow(unchecked-edit): A new callback's fields start blank, and replace nothing.
          await Server.callbacks.book(contact.id, form)
        }
        on.close()
      }
    >
      <h2>"When will you call {contact.details.name} back?"</h2>
      <BookingFields label="Call back on" saved={changing}/>
      <SaveOrCancel label="Save callback" on.cancel={on.close()}/>
    </form>
  </FormDialog>
}

// These fill in a call's `callback`.
pub view BookingFields(label: Str, saved: ShownCallback? = none) {
  <div class="field-pairs">
    <Field label={label} name="callback.date" type="date" value={saved?.promised}/>
    <Field
      label="Note for the callback"
      name="callback.note"
      autocomplete="off"
      value={saved?.note}
    />
  </div>
}
