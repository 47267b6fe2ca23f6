// One prospect's details and steps.
import calls
import router
import widgets/dialog
import ../../share/dates
import ../../share/details { Details }
import ../../src/directory { EarlierTry }
import ../../src/prospects { Dossier }
import ./contact_links { EmailLink, PhoneLink }
import ./layout { Shell }
import ./progress_card { ProgressCard, StartCard }
import ./prospect_forms { EditProspectDialog }
import ./reply_dialog { ReplyDialog }

view ProspectScreen(id: Text) at "/prospects/{id}" in Shell {
  live profile = await Server.directory.profile(id)
  live contact = @profile.dossier.contact
  live current_try = @profile.dossier.current_try
  var is_replying = false

  <title>{@contact.details.name}</title>
  <header>
    <hgroup>
      <h1>{@contact.details.name}</h1>
      <p>{@contact.details.company}</p>
    </hgroup>
    if @profile.is_own {
      <OwnerButtons dossier={@profile.dossier}/>
    } else {
      <a class="button" href="/team/{@profile.rep_id}">"{@profile.rep_name}'s plan"</a>
    }
  </header>
  <div class="with-aside">
    <div class="stack">
      if @profile.progress is some(progress) {
        <ProgressCard
          contact={@contact}
          current_try={@current_try}
          progress={progress}
          is_own={@profile.is_own}
          on.reply={@is_replying = true}
        />
      } else {
        <StartCard
          contact={@contact}
          was_tried={@current_try.earlier_tries > 0}
          is_own={@profile.is_own}
          on.reply={@is_replying = true}
        />
      }
      if not @profile.earlier_tries.is_empty() { <TriesCard tries={@profile.earlier_tries}/> }
    </div>
    <DetailsCard details={@contact.details}/>
  </div>

  // This is outside the cards, so that it keeps what was typed if one takes the other's place.
  if @is_replying {
    <ReplyDialog
      contact={@contact}
      current_try={@current_try}
      steps={@profile.progress?.steps else []}
      on.close={@is_replying = false}
    />
  }
}

view OwnerButtons(dossier: Dossier) {
  live contact = dossier.contact
  live decision = calls.deciding_on(dossier)
  var is_editing = false

  <div class="row">
    <button on.click={@is_editing = true}>"Edit details"</button>
    <button
      class="ghost"
      on.click={
        erased =
          erased_too(dossier.callback_revision is not none, dossier.current_try.earlier_tries > 0)
        (question, detail) =
          ("Delete {@contact.details.name}?", "Their details{erased} will be gone for good.")
        if await dialog.confirm(question, detail, accept: "Delete", is_destructive: true) {
          await Server.prospects.delete(@decision.seen)
          router.replace("/")
        }
      }
    >
      "Delete prospect"
    </button>
  </div>
  if @is_editing {
    <EditProspectDialog contact={@contact} on.close={@is_editing = false}/>
  }
}

table erased_too(has_callbacks: Bool, has_tries: Bool) -> Str {
  false | false => " and steps"
  true  | false => ", steps and callbacks"
  false | true  => ", steps and earlier tries"
  true  | true  => ", steps, callbacks and earlier tries"
}

view TriesCard(tries: List<EarlierTry>) {
  <div class="card stack">
    <h2>"Earlier tries"</h2>
    <ol class="list tries">
      for i, earlier in tries key i {
        <li>"{earlier.pattern_name}, {dates.span(earlier.started_on, earlier.ended_on)}"</li>
      }
    </ol>
  </div>
}

view DetailsCard(details: Details) {
  <div class="card stack">
    <h2>"Details"</h2>
    <dl>
      <dt>"Phone"</dt>
      <dd>
        if details.phone.is_blank() {
          "None"
        } else {
          <PhoneLink number={details.phone}/>
        }
      </dd>
      <dt>"Email"</dt>
      <dd>
        if details.email.is_blank() {
          "None"
        } else {
          <EmailLink address={details.email}/>
        }
      </dd>
      <dt>"Notes"</dt>
      <dd class="notes">
        if details.notes.is_blank() { "None" } else { {details.notes} }
      </dd>
    </dl>
  </div>
}
