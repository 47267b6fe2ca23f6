// Recording a prospect's reply, which ends their pattern.
import icons { Icon }
import widgets/dialog { Dialog }
import ../../share/outcome { Outcome }
import ../../src/outreach
import ../../src/prospects { Contact }
import ./layout { SaveOrCancel }

// The dialog belongs to the caller, since a reply can take this button's row off the screen.
pub view ReplyButton(contact: Contact, ...button) {
  <button aria-label="{contact.details.name} replied" ...>
    <Icon name={icons.reply}/>"Replied"
  </button>
}

pub view ReplyDialog(contact: Contact, on.close) {
  <Dialog aria-label="Record a reply" on.close={on.close()}>
    <form
      key={contact.id}
      on.submit={
        await Server.outreach.record_reply(contact.id, form)
        on.close()
      }
    >
      <hgroup>
        <h2>"What did {contact.details.name} say?"</h2>
        <p>"Any steps that aren't ticked will leave your plan."</p>
      </hgroup>
      <fieldset name="outcome">
        <legend class="sr-only">"Their answer"</legend>
        for outcome in Outcome.all {
          <label>
            <input type="radio" name="outcome" value={outcome.name} required/> {outcome.label}
          </label>
        }
      </fieldset>
      <div><label>"Note" <textarea name="note"></textarea></label></div>
      <SaveOrCancel label="Record reply" on.cancel={on.close()}/>
    </form>
  </Dialog>
}
