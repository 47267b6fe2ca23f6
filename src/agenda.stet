// A plan's steps and callbacks, as the page lists them.
import time { Date }
import ../share/current_try { CurrentTry }
import ../share/outcome { Outcome }
import ../share/pattern { Channel, StepIndex }
import ./access { Desk }
import ./calendar { Workday }
import ./old_screens { current_try_of }
import ./plan { Plan }
import ./prospects { Contact }
import ./run { Run }
import ./state { Prospect, State }
import ./workload { PlannedRun }

pub data ShownStep {
  key index: StepIndex,
  channel: Channel,
  hint: Text,
  date: Date,      // When it was done, or else when it's planned.
  days_late: Int,  // For a later step, this is how far an overdue one is shifting it.
  is_done: Bool,
  can_toggle: Bool,  // Whether its rep can tick it now, or undo its tick.
}

pub fn shown_step(plan: Plan, run: Run, index: StepIndex) -> ShownStep {
  today = plan.today.workday
  planned = run.planned(index, today)
  ShownStep {
    index,
    channel: run.steps[index].channel,
    hint: run.steps[index].hint,
    date: run.ticks.get(index)?.date else plan.calendar.date(planned),
    days_late: planned - run.due(index),
    is_done: index < run.ticks.size,
    can_toggle: (run.next_step() == index and planned == today) or run.can_untick(index, today),
  }
}

pub data ShownCallback {
  key index: Int,  // Its position among the prospect's callbacks.
  revision: Text,
  promised: Date,
  note: Text,
  date: Date,  // When it was done, or else the day on which it falls.
  days_late: Int,
  is_done: Bool,
  outcome: Outcome?,
  answer_note: Text,
  can_toggle: Bool,
  can_answer: Bool,
}

pub fn shown_callback(plan: Plan, run: Run, prospect: Prospect, index: Int) -> ShownCallback {
  (callback, notes) = (run.callbacks[index], prospect.callback_notes[index])
  (calendar, today) = (plan.calendar, plan.today.workday)
  (is_due, is_latest) = (callback.is_due(calendar, today), index + 1 == run.callbacks.size)
  ShownCallback {
    index,
    revision: callback.revision,
    promised: callback.promised,
    note: notes.note,
    date: callback.tick?.date else calendar.date(callback.planned(calendar, today)),
    days_late: callback.days_late(calendar, today),
    is_done: not callback.is_open(),
    outcome: callback.outcome,
    answer_note: notes.answer_note,
    can_toggle: is_due or (is_latest and callback.tick?.workday == today),
    can_answer: is_due or (is_latest and not callback.is_open()),
  }
}

pub data Task {
  contact: Contact,
  step: ShownStep,
  step_count: Int,
  outcome: Outcome?,
  try_id: Text? = none,  // This is set if the prospect has been tried again since the step.
  current_try: CurrentTry = CurrentTry {},  // It's blank if so, since nothing can act on the step.
}

// The steps that count toward one day. The oldest prospects come first, so a tick moves no row.
pub fn tasks_on(db: State, desk: Desk, plan: Plan, day: Workday) -> List<Task> {
  // The sort is stable, so each prospect's steps stay in order.
  plan.runs.flat_map(it => tasks_of(db, desk, plan, it, day)).sorted_by(task => task.contact.id[..])
}

fn tasks_of(
  db: State,
  desk: Desk,
  plan: Plan,
  planned_run: PlannedRun,
  day: Workday,
) -> List<Task> {
  PlannedRun { id, try_id, run } = planned_run
  is_present = try_id is none
  var tasks = List<Task>()
  for index, planned in run.planned_days(plan.today.workday) {
    if planned != day { continue }
    step = shown_step(plan, run, index)
    tasks.push(Task {
      contact: Contact { id, details: desk.prospect(db, id).details },
      step: ShownStep { ..step, can_toggle: is_present and step.can_toggle },
      step_count: run.steps.size,
      outcome: run.latest_outcome(),
      try_id,
      current_try: if is_present { current_try_of(db, desk, id) } else { CurrentTry {} },
    })
  }

  tasks
}

// `outcome` is the prospect's latest, which may not be this callback's.
pub data CallbackTask { contact: Contact, callback: ShownCallback, outcome: Outcome? }

// The callbacks that count toward one day, earliest promise first, and then oldest prospect.
pub fn callbacks_on(db: State, desk: Desk, plan: Plan, day: Workday) -> List<CallbackTask> {
  var tasks = List<CallbackTask>()
  for PlannedRun { id, run, .. } in plan.runs {
    days = run.callbacks.map(it => it.planned(plan.calendar, plan.today.workday))
    if not days.has(day) { continue }
    (prospect, outcome) = (desk.prospect(db, id), run.latest_outcome())
    for index, planned in days {
      if planned != day { continue }
      tasks.push(CallbackTask {
        contact: Contact { id, details: prospect.details },
        callback: shown_callback(plan, run, prospect, index),
        outcome,
      })
    }
  }

  tasks.sorted_by(task => (task.callback.promised, task.contact.id[..]))
}
