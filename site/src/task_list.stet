// The steps of one day. Today's can be ticked off, and another day's open from its bar in the
// chart.
import icons { Icon }
import time { Date }
import widgets/dialog { Dialog }
import ../../share/dates
import ../../src/agenda { Task }
import ../../src/prospects { Contact }
import ../../src/today { Today }
import ./contact_links { EmailLink, PhoneLink }
import ./reply_dialog { ReplyButton, ReplyDialog }
import ./step_parts { ChannelIcon, LateBadge, OutcomeBadge, TickBox }

pub view TodaysTasks(today: Today) {
  live done = today.tasks.count(task => task.step.is_done)
  var replying: Contact? = none

  <div class="card stack tasks">
    <div class="row">
      <h2>"To do"</h2>
      if not today.tasks.is_empty() {
        <span class="badge" class.success={@done == today.tasks.size}>
          "{@done} of {today.tasks.size} done"
        </span>
      }
    </div>
    if today.tasks.is_empty() {
      <div class="empty"><Icon name={icons.coffee}/><p>"Nothing is due today."</p></div>
    } else {
      <ul class="list">
        for task in today.tasks key (task.contact.id, task.step.index) {
          <li class.ticked={task.step.is_done}>
            <TickBox contact={task.contact} step={task.step} is_own={today.is_own}/>
            <TaskText task={task}/>
            <span class="row buttons">
              <LateBadge step={task.step}/>
              <ContactLink task={task}/>
              if task.outcome is some(outcome) {
                <OutcomeBadge outcome={outcome}/>
              } else if today.is_own {
                <ReplyButton
                  contact={task.contact}
                  class="small"
                  on.click={@replying = task.contact}
                />
              }
            </span>
          </li>
        }
      </ul>
    }
  </div>
  if @replying is some(contact) {
    steps = today.tasks.filter(task => task.contact.id == contact.id).map(task => task.step)
    <ReplyDialog contact={contact} steps={steps} on.close={@replying = none}/>
  }
}

pub view DayDialog(rep_id: Text, date: Date, on.close) {
  live found = Server.today.tasks_on(rep_id, date)

  <Dialog aria-label={dates.long(date)} class="wide-dialog" on.close={on.close()}>
    <div class="stack">
      <div class="row">
        <h2>{dates.long(date)}</h2>
        <button class="ghost icon end" aria-label="Close" on.click={on.close()}>
          <Icon name={icons.x}/>
        </button>
      </div>
      if @found is some(tasks) {
        if tasks.is_empty() { <p class="empty">"Nothing is planned for this day."</p> }
        <ul class="list">
          for task in tasks key (task.contact.id, task.step.index) {
            <li><TaskText task={task}/><LateBadge step={task.step}/></li>
          }
        </ul>
      }
    </div>
  </Dialog>
}

view TaskText(task: Task) {
  live details = task.contact.details

  <ChannelIcon channel={task.step.channel}/>
  <div class="text">
    <p>
      <a class="name" href="/prospects/{task.contact.id}">{@details.name}</a> " "
      <span class="muted">{@details.company}</span>
    </p>
    <small>
      "{task.step.channel.label}, step {task.step.index + 1} of {task.step_count}"
      if not task.step.hint.is_blank() { " · {task.step.hint}" }
    </small>
  </div>
}

view ContactLink(task: Task) {
  live details = task.contact.details

  <span class="contact">
    if task.step.channel is :email {
      <EmailLink address={@details.email}/>
    } else {
      <PhoneLink number={@details.phone}/>
    }
  </span>
}
