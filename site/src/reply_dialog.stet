// Recording a prospect's reply, which ends their pattern, or their answer to a callback.
import calls { Seen }
import icons { Icon }
import ../../share/current_try { CurrentTry }
import ../../share/outcome { Outcome }
import ../../src/agenda { ShownCallback, ShownStep }
import ../../src/callbacks
import ../../src/outreach
import ../../src/prospects { Contact }
import ./callback_forms { BookingFields }
import ./form_dialog { FormDialog }
import ./layout { SaveOrCancel }

// The dialog belongs to the caller, since a reply can take this button's row off the screen.
pub view ReplyButton(contact: Contact, is_correction: Bool = false, ...button) {
  live label = if is_correction { "Correct reply" } else { "Record reply" }

  <button aria-label="{@label} from {contact.details.name}" ...>
    <Icon name={icons.reply}/>{@label}
  </button>
}

// A first reply is for their `current_try`, and `steps` are those of it that are on the screen. If
// one is due, it can be ticked here too.
// If the reply is to a callback, `answering` is that callback as it was when the dialog opened.
pub view ReplyDialog(
  contact: Contact,
  current_try: CurrentTry = CurrentTry {},
  steps: List<ShownStep> = [],
  answering: ShownCallback? = none,
  on.close,
) {
  // These don't follow the plan, so that "I did it" can't come to mean another start or step.
  var opened_on = current_try
  var asked_about = steps.first_where(step => step.can_toggle and not step.is_done)

  <FormDialog form_id="reply" aria-label="Record a reply" on.close={on.close()}>
    <form
      id="reply"
      key={contact.id}
      on.submit={
        if answering is some(shown) {
          // allow(unchecked-edit): `shown` doesn't follow refreshes, so any change is refused.
          await Server.callbacks.answer(contact.id, Seen.of(shown.revision), form)
        } else {
          // allow(unchecked-edit): A first reply's fields start blank, and replace nothing.
          await Server.outreach.record_reply(contact.id, Seen.of(@opened_on), form)
        }
        on.close()
      }
    >
      <hgroup>
        <h2>"What did {contact.details.name} say?"</h2>
        if answering is none and not @opened_on.is_on_a_pattern() {
          <p>"They'll leave your queue."</p>
        } else if answering is none {
          <p>"Any steps that are left will leave your plan."</p>
        } else if answering?.is_done == false {
          <p>"This ticks off their callback too."</p>
        }
      </hgroup>
      <OutcomeChoices saved={answering?.outcome}/>
      <div>
        <label>"Note" <textarea name="note" value={answering?.answer_note}></textarea></label>
      </div>
      if @asked_about is some(due) {
        <label>
          "Today's {due.channel.label.lower_ascii()}"
          <select name="during">
            <option value="{due.index}">"I did it, so tick it off"</option>
            <option value="">"It wasn't needed, since they replied first"</option>
          </select>
        </label>
      }
      <BookingFields label="Call back on (optional)"/>
      <SaveOrCancel label="Save reply" on.cancel={on.close()}/>
    </form>
  </FormDialog>
}

view OutcomeChoices(saved: Outcome?) {
  <fieldset name="outcome">
    <legend class="sr-only">"Their answer"</legend>
    for outcome in Outcome.all {
      <label>
        <input
          type="radio"
          name="outcome"
          value={outcome.name}
          checked={saved == outcome}
          required
        /> {outcome.label}
      </label>
    }
  </fieldset>
}
