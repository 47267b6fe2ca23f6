// A pasted cell may have several lines, and they stay apart wherever it's shown or edited.
import calls { Edit }
import test_tabs { BrowserTab, css }
import server/scenarios { wait }
import ../share/details { Details }
import ./main { play }
import ./prospects
import ./test_helpers/requests { add_pattern, new_rep, profile_of }
import ./test_helpers/screens { paste_list }

with scenarios, test_tabs

test "two phone numbers stay apart in “Edit details”, and after an edit" {
  play(() => {
    tab = new_rep("ann", 2).open_tab("/")
    paste_list(tab, "Name\tPhone\nIda\t\"555 0100\n555 0101\"")
    tab.click("Ida")
    tab.click("Edit details")
    expect tab.value("Phone") == "555 0100\n555 0101"
    tab.type("Company", "Acme")
    tab.click("Save")

    tab.click("Edit details")
    expect tab.value("Phone") == "555 0100\n555 0101"
    tab.type("Phone", tab.value("Phone").replace("0101", "0102"))
    tab.click("Save")
    expect tab.texts(css("dd a")) == ["555 0100", "555 0102"]
    expect tab.attribute("555 0100", "href") == "tel:5550100"
    expect tab.attribute("555 0102", "href") == "tel:5550102"

    tab.click("Edit details")
    tab.type("Phone", "555 0102")
    expect tab.is_focused("Phone")
  })
}

table Detail | label: Str {
  full_name  | "Name"
  company    | "Company"
  phone      | "Phone"
  email      | "Email"
  notes      | "Notes"
}

// This names every field, so a new detail won't compile until it's tried here.
fn Details.with_text(self, detail: Detail, text: Text) -> Details {
  Details { name, company, phone, email, notes } = self
  Details {
    name: if detail is :full_name { text } else { name },
    company: if detail is :company { text } else { company },
    phone: if detail is :phone { text } else { phone },
    email: if detail is :email { text } else { email },
    notes: if detail is :notes { text } else { notes },
  }
}

test "each saved detail keeps its lines through an edit, and no link joins them" {
  (detail, line_break) = (Detail.all[each(0..Detail.all.size)], each("\n", "\r\n", "\r"))
  comes_while_open = each(false, true)
  play(() => {
    (ann, plain) = (new_rep("ann", 2), Details { name: "Ida" })
    (first, second) = if detail is :email {
      ("a@x.org", "b@x.org")
    } else {
      ("555 0100", "555 0101")
    }

    saved = plain.with_text(detail, "{first}{line_break}{second}")
    id = copy ann.send(Server.prospects.add([plain])).ids[0]
    tab = ann.open_tab("/prospects/{id}")
    if comes_while_open { tab.click("Edit details") }
    _ = ann.send(Server.prospects.update(id, Edit.of(plain, saved)))
    wait(5s)
    if not comes_while_open { tab.click("Edit details") }

    // Editing another detail leaves this one exactly as it was.
    other = if detail is :company { Detail.phone } else { :company }
    tab.type(other.label, "x")
    tab.click("Save")
    expect profile_of(ann, id).dossier.contact.details == saved.with_text(other, "x")

    tab.click("Edit details")
    tab.type(detail.label, tab.value(detail.label) + "9")
    tab.click("Save")
    expect profile_of(ann, id).dossier.contact.details
      == plain.with_text(other, "x").with_text(detail, "{first}\n{second}9")
    expect tab.texts(css("dd a")).all(link => link == first or link == "{second}9")
  })
}

test "a line that isn't a phone number is shown, but isn't a link" {
  play(() => {
    (ann, _) = (new_rep("ann", 2), add_pattern([1, 3, 10]))
    tab = ann.open_tab("/")
    paste_list(tab, "Name\tPhone\nIda\t\"555 0100\nask at reception\"")
    tab.click("Start Ida")
    expect_two_lines_and_one_link(tab, ".contact")
    tab.click("Ida")
    expect_two_lines_and_one_link(tab, "dd:first-of-type")
  })
}

fn expect_two_lines_and_one_link(tab: BrowserTab, phone: Str) {
  expect tab.texts(css(phone)) == ["555 0100 ask at reception"]
    and tab.count(css("{phone} br")) == 1
  expect tab.texts(css("{phone} a")) == ["555 0100"]
}
