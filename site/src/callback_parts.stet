// Small parts for showing a callback, wherever it's listed.
import icons { Icon }
import ../../src/agenda { ShownCallback }

pub view CallbackIcon() {
  <span class="channel channel-call"><Icon name={icons.phone_outgoing}/></span>
}

pub view OverdueBadge(callback: ShownCallback) {
  if callback.days_late > 0 {
    <span class="badge" class.warning={not callback.is_done}>
      "{callback.days_late.with_noun("day", "days")} late"
    </span>
  }
}
