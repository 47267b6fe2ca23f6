test "rows from a spreadsheet are split at tabs, and their heading is skipped" {
  pasted =
    "Name\tCompany\r\nIda \"Iz\" Lee\tAcme, Inc.\t555 0100\tida@example.com\tMet in May\r\n\t\r\n"
  expect read(pasted) == [
    Details {
      name: "Ida \"Iz\" Lee",
      company: "Acme, Inc.",
      phone: "555 0100",
      email: "ida@example.com",
      notes: "Met in May",
    },
  ]
}

test "typed rows are split at commas, and need only a name" {
  expect read("Ida, Acme\n\nJoe")
    == [Details { name: "Ida", company: "Acme" }, Details { name: "Joe" }]
}

test "a mistake is reported with its line" {
  expect read("Ida\n\n,Acme") fails e and e.message == "Line 3 has no name."
  expect read("a,b,c,d,e,f") fails e and e.message == "Line 1 has more than five columns."
  expect read("a".repeat(101)) fails e and e.message == "Something on line 1 is too long."
  expect read("Ida\n\"Joe") fails e and e.message.starts_with("Line 2 can't be read.")
  expect read("a\n".repeat(each(0, 501))) fails e and e.message.contains("1 to 500")
}

test "no text makes it panic" (text: Text) {
  _ = read(text) catch _ { return }
}
