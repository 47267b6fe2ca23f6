// A prospect's callbacks, which follow the reply on their screen.
import ../../share/dates
import ../../src/agenda { ShownCallback }
import ../../src/prospects { Contact }
import ./callback_forms { BookingDialog }
import ./callback_parts { CallbackIcon, OverdueBadge }

pub view CallbackList(contact: Contact, callbacks: List<ShownCallback>, is_own: Bool) {
  var is_booking = false

  if not callbacks.is_empty() {
    <ol class="list callbacks">
      for callback in callbacks { <CallbackRow callback={callback}/> }
    </ol>
  }
  if is_own and callbacks.all(it => it.is_done) {
    <div class="row"><button on.click={@is_booking = true}>"Book a callback"</button></div>
  }
  if @is_booking { <BookingDialog contact={contact} on.close={@is_booking = false}/> }
}

view CallbackRow(callback: ShownCallback) {
  <li>
    <CallbackIcon/>
    <div class="text">
      <span class="when">"Callback promised for {dates.with_year(callback.promised)}"</span>
      if not callback.note.is_blank() { <small class="notes">{callback.note}</small> }
      if callback.is_done {
        <small>"Done on {dates.with_year(callback.date)}"</small>
      } else if callback.date != callback.promised {
        <small>"Falls on {dates.with_year(callback.date)}"</small>
      }
    </div>
    <OverdueBadge callback={callback}/>
  </li>
}
