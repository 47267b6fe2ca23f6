// Where a rep types a callback's date and note.
import ../../src/callbacks
import ../../src/prospects { Contact }
import ./form_dialog { FormDialog }
import ./layout { Field, SaveOrCancel }

pub view BookingDialog(contact: Contact, on.close) {
  <FormDialog form_id="booking" aria-label="Book a callback" on.close={on.close()}>
    <form
      id="booking"
      key={contact.id}
      on.submit={
        await Server.callbacks.book(contact.id, form)
        on.close()
      }
    >
      <h2>"When will you call {contact.details.name} back?"</h2>
      <BookingFields label="Call back on"/>
      <SaveOrCancel label="Save callback" on.cancel={on.close()}/>
    </form>
  </FormDialog>
}

// These fill in a call's `callback`.
pub view BookingFields(label: Str) {
  <div class="field-pairs">
    <Field label={label} name="callback.date" type="date"/>
    <Field label="Note for the callback" name="callback.note" autocomplete="off"/>
  </div>
}
