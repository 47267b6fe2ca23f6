// The callbacks and steps of one day. Today's can be ticked off, and another day's open from its
// bar in the chart.
import icons { Icon }
import time { Date }
import widgets/dialog { Dialog }
import ../../share/dates
import ../../src/agenda { CallbackTask, ShownCallback, Task }
import ../../src/prospects { Contact }
import ../../src/today { Today }
import ./contact_links { EmailLink, PhoneLink }
import ./reply_dialog { AnswerDialog, ReplyButton, ReplyDialog }
import ./step_parts {
  CallbackIcon, CallbackLateBadge, CallbackTickBox, ChannelIcon, OutcomeBadge, StepLateBadge,
  StepTickBox,
}

pub view TodaysTasks(today: Today) {
  live total = today.callbacks.size + today.tasks.size
  live done = today.callbacks.count(task => task.callback.is_done)
    + today.tasks.count(task => task.step.is_done)
  var replying: Task? = none
  var answering: CallbackTask? = none

  <div class="card stack tasks">
    <div class="row">
      <h2>"To do"</h2>
      if @total > 0 {
        <span class="badge" class.success={@done == @total}>"{@done} of {@total} done"</span>
      }
    </div>
    if @total == 0 {
      <div class="empty"><Icon name={icons.coffee}/><p>"Nothing is due today."</p></div>
    } else {
      <ul class="list">
        for task in today.callbacks key (task.contact.id, task.callback.index) {
          <CallbackRow task={task} is_own={today.is_own} on.answer={@answering = task}/>
        }
        for task in today.tasks key (task.contact.id, task.try_id, task.step.index) {
          <li class.ticked={task.step.is_done}>
            <StepTickBox
              contact={task.contact}
              current_try={task.current_try}
              step={task.step}
              is_own={today.is_own}
            />
            <StepTaskText task={task}/>
            <span class="row buttons">
              <StepLateBadge step={task.step}/>
              <ContactLink task={task}/>
              if task.outcome is some(outcome) {
                <OutcomeBadge outcome={outcome}/>
              } else if task.try_id is not none {
                <span class="badge">"Earlier try"</span>
              } else if today.is_own {
                <ReplyButton contact={task.contact} class="small" on.click={@replying = task}/>
              }
            </span>
          </li>
        }
      </ul>
    }
  </div>
  if @replying is some(task) {
    steps = today.tasks.filter(it => it.contact.id == task.contact.id).map(it => it.step)
    <ReplyDialog
      contact={task.contact}
      current_try={task.current_try}
      steps={steps}
      on.close={@replying = none}
    />
  }
  if @answering is some(task) {
    <AnswerDialog contact={task.contact} callback={task.callback} on.close={@answering = none}/>
  }
}

view CallbackRow(task: CallbackTask, is_own: Bool, on.answer) {
  <li class.ticked={task.callback.is_done}>
    <CallbackTickBox contact={task.contact} callback={task.callback} is_own={is_own}/>
    <CallbackTaskText contact={task.contact} callback={task.callback}/>
    <span class="row buttons crowded">
      <CallbackLateBadge callback={task.callback}/>
      <span class="contact"><PhoneLink number={task.contact.details.phone}/></span>
      if task.outcome is some(outcome) { <OutcomeBadge outcome={outcome}/> }
      if is_own and task.callback.can_answer {
        <ReplyButton
          contact={task.contact}
          is_correction={task.callback.outcome is not none}
          class="small"
          on.click={on.answer()}
        />
      }
    </span>
  </li>
}

pub view DayDialog(rep_id: Text, date: Date, on.close) {
  live found = Server.today.tasks_on(rep_id, date)

  <Dialog aria-label={dates.long(date)} class="wide-dialog" on.close={on.close()}>
    <div class="stack">
      <div class="row">
        <h2>{dates.long(date)}</h2>
        <button class="ghost icon end" aria-label="Close" on.click={on.close()}>
          <Icon name={icons.x}/>
        </button>
      </div>
      if @found is some(day) {
        if day.callbacks.is_empty() and day.tasks.is_empty() {
          <p class="empty">"Nothing is planned for this day."</p>
        }
        <ul class="list">
          for task in day.callbacks key (task.contact.id, task.callback.index) {
            <li>
              <CallbackTaskText contact={task.contact} callback={task.callback}/>
              <CallbackLateBadge callback={task.callback}/>
            </li>
          }
          for task in day.tasks key (task.contact.id, task.try_id, task.step.index) {
            <li><StepTaskText task={task}/><StepLateBadge step={task.step}/></li>
          }
        </ul>
      }
    </div>
  </Dialog>
}

view Who(contact: Contact) {
  <p>
    <a class="name" href="/prospects/{contact.id}">{contact.details.name}</a> " "
    <span class="muted">{contact.details.company}</span>
  </p>
}

view CallbackTaskText(contact: Contact, callback: ShownCallback) {
  <CallbackIcon/>
  <div class="text">
    <Who contact={contact}/>
    <small class="notes">
      "Callback"
      if callback.date != callback.promised { ", promised for {dates.short(callback.promised)}" }
      if not callback.note.is_blank() { " · {callback.note}" }
    </small>
  </div>
}

view StepTaskText(task: Task) {
  <ChannelIcon channel={task.step.channel}/>
  <div class="text">
    <Who contact={task.contact}/>
    <small>
      "{task.step.channel.label}, step {task.step.index + 1} of {task.step_count}"
      if not task.step.hint.is_blank() { " · {task.step.hint}" }
    </small>
  </div>
}

view ContactLink(task: Task) {
  live details = task.contact.details

  <span class="contact">
    if task.step.channel is :email {
      <EmailLink address={@details.email}/>
    } else {
      <PhoneLink number={@details.phone}/>
    }
  </span>
}
