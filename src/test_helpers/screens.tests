// Reading the page, and filling in its dialogs.
import test_tabs { BrowserTab, css }
import server/scenarios { TestClient }

pub fn says(tab: BrowserTab, text: Str) -> Bool { tab.has_text(css("body"), text) }

// ## Reading a tab that's open

// The chart's days that have any steps, as in "Fri 12: 3".
pub fn busy_days(tab: BrowserTab) -> List<Text> {
  (labels, totals) = (tab.texts(css(".day .date")), tab.texts(css(".day .total")))
  List.filled_by(labels.size, i => "{labels[i]}: {totals[i]}").filter(it => not it.ends_with(": 0"))
}

pub fn room_shown(tab: BrowserTab) -> Text { tab.texts(css(".room strong")).join("") }

// The line for each earlier try on a prospect's screen.
pub fn try_lines(tab: BrowserTab) -> List<Text> { tab.texts(css(".tries li")) }

// Each callback on a prospect's screen, with its lines and badges.
pub fn callback_lines(tab: BrowserTab) -> List<Text> {
  tab.texts(css(".callbacks :is(.when, small, .badge, .notes)"))
}

// ## Looking in a new tab, and closing it

pub fn chart(rep: TestClient) -> List<Text> {
  tab = rep.open_tab("/")
  found = busy_days(tab)
  tab.close()
  found
}

// The names in the queue, which Today and Prospects have to agree on.
pub fn waiting(rep: TestClient) -> List<Text> {
  tab = rep.open_tab("/")
  names = tab.texts(css(".queue .name"))
  tab.visit("/prospects?filter=status:queued")
  expect tab.texts(css(".name")) == names
  tab.close()
  names
}

// Each prospect's name, status and next step, as in "Ida|In progress|Wed, Mar 3".
pub fn listed_next_steps(rep: TestClient, query: Str = "") -> List<Text> {
  listed_cells(rep, query).chunks(6).map(row => "{row[0]}|{row[2]}|{row[5]}")
}

// One prospect's status and steps done, as in "In progress|1 of 3".
pub fn listed_status(rep: TestClient, name: Str) -> Text {
  cells = listed_cells(rep, "?search={name}")
  "{cells[2]}|{cells[4]}"
}

fn listed_cells(rep: TestClient, query: Str) -> List<Text> {
  tab = rep.open_tab("/prospects{query}")
  cells = tab.texts(css("tbody td"))
  tab.close()
  cells
}

// ## Filling in dialogs

// Opens the dialog for a reply or a callback's answer, chooses an outcome, and leaves it open.
pub fn begin_reply(tab: BrowserTab, name: Str, outcome: Str) {
  tab.click("Record reply from {name}")
  tab.click(outcome)
}

// Fills in that dialog, with a callback if there's a `date`, and saves it.
pub fn save_reply(tab: BrowserTab, name: Str, outcome: Str, date: Str = "", note: Str = "") {
  begin_reply(tab, name, outcome)
  tab.type("Call back on (optional)", date)
  tab.type("Note for the callback", note)
  tab.click("Save reply")
}

pub fn paste_list(tab: BrowserTab, list: Str) {
  tab.click("Paste a list")
  tab.paste("One prospect on each line", list)
  tab.click("Add to the queue")
}
