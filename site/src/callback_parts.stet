// Small parts for showing a callback, wherever it's listed.
import calls { Seen }
import icons { Icon }
import widgets/dialog
import ../../src/agenda { ShownCallback }
import ../../src/callbacks
import ../../src/prospects { Contact }

pub view CallbackTickBox(contact: Contact, callback: ShownCallback, is_own: Bool) {
  <input
    type="checkbox"
    aria-label="Call {contact.details.name}, callback {callback.index + 1}"
    checked={callback.is_done}
    disabled={not (is_own and callback.can_toggle)}
    on.change={
      // This is taken before the question, so that "yes" can't come to mean a newer answer.
      seen = Seen.of(callback.revision)
      if checked {
        await Server.callbacks.tick(contact.id, seen)
      } else {
        (question, detail) = ("Undo the tick?", "The callback's answer will be gone for good.")
        is_sure = callback.outcome is none
          or await dialog.confirm(question, detail, accept: "Undo it", is_destructive: true)
        if is_sure { await Server.callbacks.untick(contact.id, seen) }
      }
    }
  />
}

pub view CallbackIcon() {
  <span class="channel channel-call"><Icon name={icons.phone_outgoing}/></span>
}

pub view OverdueBadge(callback: ShownCallback) {
  if callback.days_late > 0 {
    <span class="badge" class.warning={not callback.is_done}>
      "{callback.days_late.with_noun("day", "days")} late"
    </span>
  }
}
