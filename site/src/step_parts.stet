// Small parts for showing a step or a callback, wherever it's listed.
import calls
import icons { Icon }
import widgets/dialog
import ../../share/current_try { CurrentTry }
import ../../share/outcome { Outcome }
import ../../share/pattern { Channel }
import ../../src/agenda { ShownCallback, ShownStep }
import ../../src/callbacks
import ../../src/outreach
import ../../src/prospects { Contact }

pub view ChannelIcon(channel: Channel) {
  <span class="channel channel-{channel.name}">
    match channel {
      :call => <Icon name={icons.phone}/>
      :email => <Icon name={icons.mail}/>
      :message => <Icon name={icons.message_square}/>
      :visit => <Icon name={icons.map_pin}/>
    }
  </span>
}

pub view StepTickBox(contact: Contact, current_try: CurrentTry, step: ShownStep, is_own: Bool) {
  live decision = calls.deciding_on(current_try)

  <input
    type="checkbox"
    aria-label="{step.channel.label} {contact.details.name}, step {step.index + 1}"
    checked={step.is_done}
    disabled={not (is_own and step.can_toggle)}
    on.change={
      if checked {
        await Server.outreach.tick(contact.id, @decision.seen, step.index)
      } else {
        await Server.outreach.untick(contact.id, @decision.seen, step.index)
      }
    }
  />
}

pub view StepLateBadge(step: ShownStep) {
  if step.days_late > 0 {
    days = step.days_late.with_noun("day", "days")
    <span class="badge" class.warning={not step.is_done}>
      if step.is_done or step.can_toggle { "{days} late" } else { "Moved by {days}" }
    </span>
  }
}

pub view CallbackTickBox(contact: Contact, callback: ShownCallback, is_own: Bool) {
  live decision = calls.deciding_on(callback.revision)

  <input
    type="checkbox"
    aria-label="Call {contact.details.name}, callback {callback.index + 1}"
    checked={callback.is_done}
    disabled={not (is_own and callback.can_toggle)}
    on.change={
      if checked {
        await Server.callbacks.tick(contact.id, @decision.seen)
      } else {
        (question, detail) = ("Undo the tick?", "The callback's answer will be gone for good.")
        is_sure = callback.outcome is none
          or await dialog.confirm(question, detail, accept: "Undo it", is_destructive: true)
        if is_sure { await Server.callbacks.untick(contact.id, @decision.seen) }
      }
    }
  />
}

pub view CallbackIcon() {
  <span class="channel channel-call"><Icon name={icons.phone_outgoing}/></span>
}

pub view CallbackLateBadge(callback: ShownCallback) {
  if callback.days_late > 0 {
    <span class="badge" class.warning={not callback.is_done}>
      "{callback.days_late.with_noun("day", "days")} late"
    </span>
  }
}

pub view OutcomeBadge(outcome: Outcome) {
  <span class="badge {outcome.tone}">{outcome.label}</span>
}
