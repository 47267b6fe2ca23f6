// A pasted cell may have several lines, and they stay apart wherever it's shown or edited.
import test_tabs { css }
import server/scenarios
import ./main { play }
import ./team { new_rep }

with scenarios, test_tabs

test "two phone numbers stay apart in “Edit details”, and after an edit" {
  play(() => {
    tab = new_rep("ann", 2).open_tab("/")
    tab.click("Paste a list")
    tab.paste("One prospect on each line", "Name\tPhone\nIda\t\"555 0100\n555 0101\"")
    tab.click("Add to the queue")
    tab.click("Ida")
    tab.click("Edit details")
    expect tab.value("Phone") == "555 0100\n555 0101"
    tab.type("Company", "Acme")
    tab.click("Save")

    tab.click("Edit details")
    expect tab.value("Phone") == "555 0100\n555 0101"
    tab.type("Phone", tab.value("Phone").replace("0101", "0102"))
    tab.click("Save")
    expect tab.texts(css("dd a")) == ["555 0100", "555 0102"]
    expect tab.attribute("555 0100", "href") == "tel:5550100"
    expect tab.attribute("555 0102", "href") == "tel:5550102"
  })
}
