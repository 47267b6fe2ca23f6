// The prospects who are next in line, and the buttons that start them.
import calls
import icons { Icon }
import widgets/toasts
import ../../src/forecast { Offer }
import ../../src/outreach
import ../../src/today { Today }
import ./paste_dialog { PasteDialog }
import ./prospect_forms { NewProspectDialog }

pub view QueuePanel(today: Today, offer: Offer?) {
  live fitting = today.next_up[..min(today.next_up.size, offer?.count else 0)].map(it => it.id)
  var is_adding = false
  var is_pasting = false

  <div class="card stack queue">
    <div class="row">
      <h2>"Waiting to start"</h2>
      <span class="badge">"{today.queue_size}"</span>
      if today.is_own {
        <button class="small end" aria-label="Add a prospect" on.click={@is_adding = true}>
          <Icon name={icons.plus}/>"Add"
        </button>
      }
    </div>
    if today.is_own and offer is some(chosen) and @fitting.size > 1 {
      <StartButton ids={@fitting} offer={chosen} class="primary">
        "Start the next {@fitting.size}"
      </StartButton>
    }
    if today.next_up.is_empty() {
      <div class="empty">
        <p>"Nobody is waiting. Prospects take no room until they're started."</p>
        if today.is_own {
          <button on.click={@is_pasting = true}>"Paste a list"</button>
        }
      </div>
    } else {
      <NextUp today={today} offer={offer}/>
    }
  </div>
  if @is_pasting { <PasteDialog on.close={@is_pasting = false}/> }
  if @is_adding { <NewProspectDialog on.close={@is_adding = false}/> }
}

view NextUp(today: Today, offer: Offer?) {
  <ul class="list">
    for contact in today.next_up {
      <li>
        <div>
          <a class="name" href="/prospects/{contact.id}">{contact.details.name}</a>
          <small>{contact.details.company}</small>
        </div>
        if today.is_own and offer is some(chosen) {
          <StartButton
            ids={[contact.id]}
            offer={chosen}
            class="small"
            aria-label="Start {contact.details.name}"
          >
            "Start"
          </StartButton>
        }
      </li>
    }
  </ul>
  if today.queue_size > today.next_up.size {
    <p class="muted">"{today.queue_size - today.next_up.size} more in the queue"</p>
  }
}

pub view StartButton(ids: List<Text>, offer: Offer, children: view(), ...button) {
  live decision = calls.deciding_on(offer.listed)

  <button
    disabled={offer.count < ids.size}
    on.click={
      started = ids.size.with_noun("prospect", "prospects")
      await Server.outreach.start(ids, @decision.seen)
      toasts.show("Started {started} on “{offer.listed.pattern.name}”.", kind: :success)
    }
    ...
  >
    children()
  </button>
}
