// The dialogs in which a lead adds or edits a pattern.
import editing { Draft }
import icons { Icon }
import ../../share/pattern { Channel, Step, TypedPattern, max_days, max_steps }
import ../../src/patterns { ListedPattern }
import ./form_dialog { FormDialog }
import ./layout { Field, SaveOrCancel }

pub view NewPatternDialog(on.close) {
  var draft = Draft<TypedPattern>.blank().preset((edit new) => {
    new.steps.set([Step { day: 1 }, Step { day: 3 }, Step { day: 10 }])
  })

  <FormDialog
    form_id="new-pattern"
    aria-label="Add a pattern"
    class="wide-dialog"
    on.close={on.close()}
  >
    <form
      id="new-pattern"
      edits={edit @draft}
      key={1}
      on.submit={
        await Server.patterns.add(form)
        on.close()
      }
    >
      <h2>"Add a pattern"</h2>
      <PatternFields draft={edit @draft}/>
      <SaveOrCancel label="Save pattern" on.cancel={on.close()}/>
    </form>
  </FormDialog>
}

pub view EditPatternDialog(listed: ListedPattern, on.close) {
  var draft = Draft.of(listed.pattern.as_typed())

  <FormDialog
    form_id="edit-pattern"
    aria-label="Edit a pattern"
    class="wide-dialog"
    on.close={on.close()}
  >
    <form
      id="edit-pattern"
      edits={edit @draft}
      key={listed.id}
      on.submit={
        await Server.patterns.update(listed.id, form)
        on.close()
      }
    >
      <hgroup>
        <h2>"Edit a pattern"</h2>
        <p>"Prospects who have been started keep the steps that they have."</p>
      </hgroup>
      <PatternFields draft={edit @draft}/>
      <SaveOrCancel label="Save pattern" on.cancel={on.close()}/>
    </form>
  </FormDialog>
}

view PatternFields(edit draft: Draft<TypedPattern>) {
  fn add_step() {
    last_day = @draft.steps.filter_map(step => step.day.value()).max() else 0
    @draft.steps.add().day.set(min(last_day + 1, max_days))
  }

  <Field label="Name" value={edit @draft.name} placeholder="Three calls" required autofocus/>
  <fieldset class="step-fields" aria-label="Steps" name="steps">
    <div class="muted" aria-hidden="true">
      <span>"Working day"</span>
      <span>"How"</span>
      <span class="wide-only">"Hint for the rep"</span>
    </div>
    for i, _ in @draft.steps key i {
      <StepFields
        number={i + 1}
        step={edit @draft.steps[i]}
        on.remove={_ = @draft.steps.remove(i)}
      />
    }
  </fieldset>
  <div>
    <button type="button" disabled={@draft.steps.size >= max_steps} on.click={add_step()}>
      <Icon name={icons.plus}/>"Add a step"
    </button>
  </div>
}

view StepFields(number: Int, edit step: Draft<Step>, on.remove) {
  <div>
    <div>
      <input type="number" aria-label="Day of step {number}" value={edit @step.day} required/>
    </div>
    <select aria-label="Kind of step {number}" value={edit @step.channel}>
      for channel in Channel.all { <option value={channel.name}>{channel.label}</option> }
    </select>
    <div class="hint">
      <input
        aria-label="Hint for step {number}"
        placeholder="Optional hint"
        value={edit @step.hint}
      />
    </div>
    <button
      type="button"
      class="ghost icon"
      aria-label="Remove step {number}"
      on.click={on.remove()}
    >
      <Icon name={icons.x}/>
    </button>
  </div>
}
