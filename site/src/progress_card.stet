// The main part of a prospect's screen: their steps, or else the patterns that they could start on.
import calls
import widgets/dialog
import ../../share/current_try { CurrentTry }
import ../../share/dates
import ../../src/agenda { ShownStep }
import ../../src/directory { Progress }
import ../../src/outreach { ShownReply }
import ../../src/prospects { Contact }
import ../../src/today
import ./callback_list { CallbackList }
import ./queue_panel { StartButton }
import ./reply_dialog { ReplyButton }
import ./step_parts { ChannelIcon, OutcomeBadge, StepLateBadge, StepTickBox }

pub view ProgressCard(
  contact: Contact,
  current_try: CurrentTry,
  progress: Progress,
  is_own: Bool,
  on.reply,
) {
  live decision = calls.deciding_on(current_try)
  live has_late_reply = progress.reply is not none and not current_try.is_on_a_pattern()

  <div class="card stack">
    if @has_late_reply {
      <h2>"Replied to an earlier try"</h2>
    } else {
      <hgroup>
        <h2>{progress.pattern_name}</h2>
        <p>"Started on {dates.long(progress.started_on)}, {progress.started_on.year}"</p>
      </hgroup>
      <ol class="list">
        for step in progress.steps {
          <StepRow contact={contact} current_try={current_try} step={step} is_own={is_own}/>
        }
      </ol>
    }
    if progress.reply is some(reply) {
      <ReplyNote
        id={contact.id}
        current_try={current_try}
        reply={reply}
        dropped={progress.dropped_steps}
        may_take_back={is_own and progress.callbacks.is_empty()}
      />
      <CallbackList contact={contact} callbacks={progress.callbacks} is_own={is_own}/>
    } else if is_own {
      <div class="row">
        <ReplyButton contact={contact} class="primary" on.click={on.reply()}/>
        if progress.can_unstart {
          <button on.click={await Server.outreach.unstart(contact.id, @decision.seen)}>
            "Put back in the queue"
          </button>
        }
        if progress.can_try_again {
          <TryAgainButton contact={contact} current_try={current_try}/>
        }
      </div>
    }
  </div>
}

view TryAgainButton(contact: Contact, current_try: CurrentTry) {
  live decision = calls.deciding_on(current_try)

  <button
    on.click={
      question = "Try {contact.details.name} again?"
      detail = "They'll go to the back of your queue, with their details and notes."
      if await dialog.confirm(question, detail, accept: "Add to the queue") {
        await Server.outreach.try_again(contact.id, @decision.seen)
      }
    }
  >
    "Try again"
  </button>
}

view StepRow(contact: Contact, current_try: CurrentTry, step: ShownStep, is_own: Bool) {
  <li>
    <StepTickBox contact={contact} current_try={current_try} step={step} is_own={is_own}/>
    <ChannelIcon channel={step.channel}/>
    <div>
      <span class="when">"{step.channel.label} on {dates.short(step.date)}"</span> <small>
        {step.hint}
      </small>
    </div>
    <StepLateBadge step={step}/>
  </li>
}

view ReplyNote(
  id: Text,
  current_try: CurrentTry,
  reply: ShownReply,
  dropped: Int,
  may_take_back: Bool,
) {
  live on_try = calls.deciding_on(current_try)
  live on_reply = calls.deciding_on(reply)

  <div class="row">
    <b>"Replied on {dates.short(reply.date)}"</b>
    <OutcomeBadge outcome={reply.outcome}/>
    if may_take_back {
      <button
        class="small end"
        on.click={
          (question, detail) = ("Take back the reply?", "Its note will be gone for good.")
          is_sure = reply.note.is_blank()
            or await dialog.confirm(question, detail, accept: "Take it back", is_destructive: true)
          if is_sure {
            await Server.outreach.take_back_reply(id, @on_try.seen, @on_reply.seen)
          }
        }
      >
        "Take back the reply"
      </button>
    }
  </div>
  if not reply.note.is_blank() { <p class="notes">{reply.note}</p> }
  if dropped > 0 {
    <p class="muted">"That took {dropped.with_noun("step", "steps")} off the plan."</p>
  }
}

pub view StartCard(contact: Contact, was_tried: Bool, is_own: Bool, on.reply) {
  <div class="card stack">
    <hgroup>
      <h2>"Waiting to start"</h2>
      <p>"They take no room in the plan yet."</p>
    </hgroup>
    if is_own { <StartChoices id={contact.id}/> }
    if is_own and was_tried {
      <div class="row"><ReplyButton contact={contact} on.click={on.reply()}/></div>
    }
  </div>
}

view StartChoices(id: Text) {
  live found = Server.today.of(none)

  if @found is some(none) {
    <p class="muted">"To start them, you need a daily limit."</p>
  }

  some(some(plan)) = @found else return

  if plan.offers.is_empty() {
    <p class="muted">"There's no pattern to start them on yet."</p>
  }
  <ul class="list">
    for offer in plan.offers key offer.listed.id {
      name = offer.listed.pattern.name
      <li>
        <div>
          {name}
          <small>
            "Room for {offer.count} today. {dates.long(offer.limiting_day)} sets the limit."
          </small>
        </div>
        <StartButton ids={[id]} offer={offer} aria-label="Start on {name}">"Start"</StartButton>
      </li>
    }
  </ul>
}
