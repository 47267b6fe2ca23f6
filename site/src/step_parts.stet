// Small parts for showing a step, wherever it's listed.
import icons { Icon }
import ../../share/outcome { Outcome }
import ../../share/pattern { Channel }
import ../../src/agenda { ShownStep }
import ../../src/outreach
import ../../src/prospects { Contact }

pub view ChannelIcon(channel: Channel) {
  <span class="channel channel-{channel.name}">
    match channel {
      :call => <Icon name={icons.phone}/>
      :email => <Icon name={icons.mail}/>
      :message => <Icon name={icons.message_square}/>
      :visit => <Icon name={icons.map_pin}/>
    }
  </span>
}

pub view TickBox(contact: Contact, step: ShownStep, is_own: Bool) {
  <input
    type="checkbox"
    aria-label="{step.channel.label} {contact.details.name}, step {step.index + 1}"
    checked={step.is_done}
    disabled={not (is_own and step.can_toggle)}
    on.change={
      if checked {
        await Server.outreach.tick(contact.id, step.index)
      } else {
        await Server.outreach.untick(contact.id, step.index)
      }
    }
  />
}

pub view LateBadge(step: ShownStep) {
  if step.days_late > 0 {
    days = step.days_late.with_noun("day", "days")
    <span class="badge" class.warning={not step.is_done}>
      if step.is_done or step.can_toggle { "{days} late" } else { "Moved by {days}" }
    </span>
  }
}

pub view OutcomeBadge(outcome: Outcome) {
  <span class="badge {outcome.tone}">{outcome.label}</span>
}
