// The dialogs for recording a prospect's reply, and their answer to a callback.
import calls { Seen }
import icons { Icon }
import ../../share/current_try { CurrentTry }
import ../../share/outcome { Outcome }
import ../../src/agenda { ShownCallback, ShownStep }
import ../../src/callbacks
import ../../src/outreach
import ../../src/prospects { Contact }
import ./callback_forms { BookingFields }
import ./form_dialog { FormDialog }
import ./layout { SaveOrCancel }

// The dialog belongs to the caller, since a reply can take this button's row off the screen.
pub view ReplyButton(contact: Contact, is_correction: Bool = false, ...button) {
  live label = if is_correction { "Correct reply" } else { "Record reply" }

  <button aria-label="{@label} from {contact.details.name}" ...>
    <Icon name={icons.reply}/>{@label}
  </button>
}

// The reply is for their `current_try`, and `steps` are those of it that are on the screen. If one
// is due, it can be ticked here too.
pub view ReplyDialog(contact: Contact, current_try: CurrentTry, steps: List<ShownStep>, on.close) {
  // These don't follow the plan, so that "I did it" can't come to mean another start or step.
  var opened_on = current_try
  var asked_about = steps.first_where(step => step.can_toggle and not step.is_done)

  <FormDialog form_id="reply" aria-label="Record a reply" on.close={on.close()}>
    <form
      id="reply"
      key={contact.id}
      on.submit={
        // allow(unchecked-edit): A reply's fields start blank, and replace nothing.
        await Server.outreach.record_reply(contact.id, Seen.of(@opened_on), form)
        on.close()
      }
    >
      <Heading contact={contact}>
        if @opened_on.is_on_a_pattern() {
          <p>"Any steps that are left will leave your plan."</p>
        } else {
          <p>"They'll leave your queue."</p>
        }
      </Heading>
      <OutcomeAndNote/>
      if @asked_about is some(due) {
        <label>
          "Today's {due.channel.label.lower_ascii()}"
          <select name="during">
            <option value="{due.index}">"I did it, so tick it off"</option>
            <option value="">"It wasn't needed, since they replied first"</option>
          </select>
        </label>
      }
      <CallbackAndButtons on.cancel={on.close()}/>
    </form>
  </FormDialog>
}

// Records or corrects the answer to a `callback`, which is as it was when the dialog opened.
pub view AnswerDialog(contact: Contact, callback: ShownCallback, on.close) {
  <FormDialog form_id="reply" aria-label="Record a reply" on.close={on.close()}>
    <form
      id="reply"
      key={contact.id}
      on.submit={
        // allow(unchecked-edit): `callback` doesn't follow refreshes, so any change is refused.
        await Server.callbacks.answer(contact.id, Seen.of(callback.revision), form)
        on.close()
      }
    >
      <Heading contact={contact}>
        if not callback.is_done { <p>"This ticks off their callback too."</p> }
      </Heading>
      <OutcomeAndNote saved_outcome={callback.outcome} saved_note={callback.answer_note}/>
      <CallbackAndButtons on.cancel={on.close()}/>
    </form>
  </FormDialog>
}

view Heading(contact: Contact, children: view()) {
  <hgroup>
    <h2>"What did {contact.details.name} say?"</h2>
    children()
  </hgroup>
}

view OutcomeAndNote(saved_outcome: Outcome? = none, saved_note: Text? = none) {
  <fieldset name="outcome">
    <legend class="sr-only">"Their answer"</legend>
    for outcome in Outcome.all {
      <label>
        <input
          type="radio"
          name="outcome"
          value={outcome.name}
          checked={saved_outcome == outcome}
          required
        /> {outcome.label}
      </label>
    }
  </fieldset>
  <div><label>"Note" <textarea name="note" value={saved_note}></textarea></label></div>
}

view CallbackAndButtons(on.cancel) {
  <BookingFields label="Call back on (optional)"/>
  <SaveOrCancel label="Save reply" on.cancel={on.cancel()}/>
}
