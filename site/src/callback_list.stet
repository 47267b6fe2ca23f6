// A prospect's callbacks, which follow the reply on their screen.
import calls
import ../../share/dates
import ../../src/agenda { ShownCallback }
import ../../src/callbacks
import ../../src/prospects { Contact }
import ./callback_forms { BookingDialog }
import ./reply_dialog { AnswerDialog, ReplyButton }
import ./step_parts { CallbackIcon, CallbackLateBadge, CallbackTickBox, OutcomeBadge }

pub view CallbackList(contact: Contact, callbacks: List<ShownCallback>, is_own: Bool) {
  var is_booking = false
  var changing: ShownCallback? = none
  var answering: ShownCallback? = none

  if not callbacks.is_empty() {
    <ol class="list callbacks">
      for callback in callbacks {
        <li>
          <CallbackTickBox contact={contact} callback={callback} is_own={is_own}/>
          <CallbackHistoryText callback={callback}/>
          if is_own and callback.index + 1 == callbacks.size {
            <span class="row actions">
              if callback.can_answer {
                <ReplyButton
                  contact={contact}
                  is_correction={callback.outcome is not none}
                  class="small answer"
                  on.click={@answering = callback}
                />
              }
              if not callback.is_done {
                <button class="small" on.click={@changing = callback}>"Change callback"</button>
                <CancelButton id={contact.id} revision={callback.revision}/>
              }
            </span>
          }
        </li>
      }
    </ol>
  }
  if is_own and callbacks.all(it => it.is_done) {
    <div class="row"><button on.click={@is_booking = true}>"Book a callback"</button></div>
  }
  if @is_booking {
    <BookingDialog contact={contact} on.close={@is_booking = false}/>
  }
  if @changing is some(shown) {
    <BookingDialog contact={contact} changing={shown} on.close={@changing = none}/>
  }
  if @answering is some(shown) {
    <AnswerDialog contact={contact} callback={shown} on.close={@answering = none}/>
  }
}

view CallbackHistoryText(callback: ShownCallback) {
  <CallbackIcon/>
  <div class="text">
    <span class="when">"Callback promised for {dates.with_year(callback.promised)}"</span>
    if not callback.note.is_blank() { <small class="notes">{callback.note}</small> }
    <div class="timing">
      if callback.is_done {
        <small>"Done on {dates.with_year(callback.date)}"</small>
      } else if callback.date != callback.promised {
        <small>"Falls on {dates.with_year(callback.date)}"</small>
      }
      <CallbackLateBadge callback={callback}/>
    </div>
    if not callback.answer_note.is_blank() { <p class="notes">{callback.answer_note}</p> }
    if callback.outcome is some(outcome) { <p><OutcomeBadge outcome={outcome}/></p> }
  </div>
}

view CancelButton(id: Text, revision: Text) {
  live decision = calls.deciding_on(revision)

  <button class="small ghost" on.click={await Server.callbacks.cancel(id, @decision.seen)}>
    "Cancel callback"
  </button>
}
